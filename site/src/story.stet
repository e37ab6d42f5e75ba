// Puts the game into words.
import ./cast { name_of }
import ./rules/animals { Animal }
import ./rules/level { Level }
import ./rules/needs { seal_points }
import ./rules/place_range { PlaceRange }
import ./rules/pointing { Pointing }
import ./rules/seats { Seat, player }
import ./rules/show { Show }

pub const ordinals: List<Text> = ["first", "second", "third", "fourth", "fifth", "sixth"]

// Only a mouse can bring these tooltips up, so the guide says them too.
pub const seal_tip: Text = "A full line of a list earns {seal_points} more points"
pub const worth_tip = "A card's gold badge is the points that it would add to your score"
pub const odds_tip = "A card's chance is your notebook's odds that you'll leave with it"

pub table tell_level(level: Level) -> Str {
  :novice => "Only you groom, as often as you like, and it always fools your rivals."
  :master => "You have three glamours, and your rivals groom too, and grow wary once fooled."
}

// Gives "Bram", "Bram and Mei" or "Bram, Mei and Kofi".
pub fn names(group: [Seat]) -> Text {
  var text = ""
  for at, seat in group {
    if at > 0 {
      text.add(if at == group.size - 1 { " and " } else { ", " })
    }

    text.add(name_of(seat))
  }

  text
}

pub fn tell_ring(ring: [Seat], show: Show) -> Text {
  match ring {
    [only] if only == player => "You keep {show[only].name}."
    [only] => "{name_of(only)} keeps {show[only].name}."
    [_, _] => "{names(ring)} swap."
    else => "{names(ring)} swap in a ring."
  }
}

// Says why the player has to point again, if they do.
pub fn tell_wait(hands: Pointing, show: Show) -> Text? {
  if not hands.is_present[player] or hands.is_in_ring(player) { return none }
  wanted = hands.targets[player]
  if hands.is_in_ring(wanted) {
    "You miss out on {show[wanted].name}."
  } else {
    "You still hope for {show[wanted].name}."
  }
}

pub fn tell_grooming(rival: Seat, own: Animal) -> Text {
  glamour = own.glamour else return "{name_of(rival)} didn't groom this round."
  "{name_of(rival)} gave {own.name} a {glamour.talent.label} glamour. You can't groom {own.name}, since an animal wears only one."
}

pub fn tell_wary(newly_wary: [Seat]) -> Text {
  match newly_wary {
    [] => "Nobody grew wary this round."
    [only] => "{name_of(only)} has grown wary."
    else => "{names(newly_wary)} have grown wary."
  }
}

pub fn tell_glamours_left(count: Int) -> Text {
  if count == 0 { "No glamours left." } else { "{count.with_noun("glamour", "glamours")} left." }
}

// The chances are those that each animal would have had without the glamour.
pub fn tell_glamour(prize: Seat, chances: [Int], show: Show) -> Text {
  match chances.find(100) {
    some(sure) if sure == prize => "You'd have had the same without your glamour."
    some(sure) => "Without your glamour, you'd have had {show[sure].name}."
    none =>
      "Without your glamour, your chance of {show[prize].name} would have been {chances[prize]}%."
  }
}

pub fn tell_place_range(range: PlaceRange) -> Text {
  (best, worst) = (ordinals[range.best - 1], ordinals[range.worst - 1])
  match range.worst - range.best {
    0 => "You're {best} so far."
    1 => "You're {best} or {worst} so far."
    else => "You're between {best} and {worst} so far."
  }
}

pub fn tell_winners(winners: [Seat]) -> Text {
  match winners {
    [only] if only == player => "You win the day!"
    [only] => "{name_of(only)} wins the day"
    else => "{names(winners)} share the day"
  }
}

expect tell_winners([player]) == "You win the day!"
