// Who sits where, and what they look like.
import ./rules/seats { Seat, player }

pub type Hairstyle = cropped | bob | braids | curls

pub table Apprentice | label: Str | hairstyle: Hairstyle | hat: Literal | hair: Literal
    | skin: Literal {
  you    | "You"    | :bob     | "#e9b23f" | "#6b3f2a" | "#e9b78d"
  bram   | "Bram"   | :cropped | "#3f8f6b" | "#d2682f" | "#fbd9bd"
  isolde | "Isolde" | :braids  | "#7a55c7" | "#f3e3b5" | "#f6cfb4"
  kofi   | "Kofi"   | :curls   | "#d1533f" | "#33222e" | "#a86c48"
  mei    | "Mei"    | :bob     | "#3b7fc9" | "#2f2a44" | "#f5d3a8"
  tamsin | "Tamsin" | :braids  | "#c9508f" | "#4a2a26" | "#c98d62"
}

pub fn name_of(seat: Seat) -> Text { Apprentice.all[seat].label }

pub fn possessive(seat: Seat) -> Text {
  if seat == player { "Yours" } else { "{name_of(seat)}'s" }
}
