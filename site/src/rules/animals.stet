// The deck of animals, and what grooming does to one.
import ./seats { Seat }

pub table Talent | label: Str {
  fire           | "Fire"
  tide           | "Tide"
  herb           | "Herb"
  moon           | "Moon"
  storm          | "Storm"
  song           | "Song"
}

pub type Species = cat | owl | toad | fox | hare | bat | snail | moth | dragon | axolotl

pub const glamour_stars = 2

pub data Glamour { talent: Talent, maker: Seat }

// An animal has two stars in its gift and one in its knack. Grooming gives it a glamour, which
// looks like two more stars for as long as it's on show.
pub data Animal {
  key name: Text,
  species: Species,
  gift: Talent,
  knack: Talent,
  glamour: Glamour? = none,
}

// Returns the stars that it appears to have, which include a glamour's.
pub fn Animal.stars(self, talent: Talent) -> Int {
  claim 0 <= result <= 5
  spec lent = @glamour?.talent
  claim result == [some(@gift), some(@gift), some(@knack), lent, lent].count(star => star == talent)

  var stars = 0
  if @gift == talent { stars += 2 }
  if @knack == talent { stars += 1 }
  if @glamour?.talent == talent { stars += glamour_stars }
  stars
}

pub fn Animal.groomed(self, glamour: Glamour) -> Animal {
  claim Animal { ..result, glamour: @glamour } == self and result.glamour == glamour
  claim every talent: Talent {
    if @glamour is none {
      result.stars(talent) == @stars(talent) + (if talent == glamour.talent { 2 } else { 0 })
    }
  }

  Animal { ..self, glamour }
}

pub fn Animal.without_glamour(self) -> Animal { Animal { ..self, glamour: none } }

pub fn Animal.is_groomed_by(self, seat: Seat) -> Bool { @glamour?.maker == seat }

fn card(name: Str, species: Species, gift: Talent, knack: Talent) -> Animal {
  Animal { name, species, gift, knack }
}

// Each pairing of a gift with a different knack appears once, which makes five rounds of six.
pub const deck: List<Animal> = [
  card("Kettle", :dragon, :fire, :tide),
  card("Pepper", :fox, :fire, :herb),
  card("Wick", :moth, :fire, :moon),
  card("Cinder", :cat, :fire, :storm),
  card("Bellows", :toad, :fire, :song),
  card("Simmer", :axolotl, :tide, :fire),
  card("Puddle", :snail, :tide, :herb),
  card("Neap", :owl, :tide, :moon),
  card("Squall", :bat, :tide, :storm),
  card("Shanty", :hare, :tide, :song),
  card("Nettle", :dragon, :herb, :fire),
  card("Cress", :toad, :herb, :tide),
  card("Sorrel", :moth, :herb, :moon),
  card("Thistle", :axolotl, :herb, :storm),
  card("Reed", :snail, :herb, :song),
  card("Dusk", :fox, :moon, :fire),
  card("Pearl", :cat, :moon, :tide),
  card("Mallow", :hare, :moon, :herb),
  card("Omen", :owl, :moon, :storm),
  card("Vesper", :bat, :moon, :song),
  card("Flint", :fox, :storm, :fire),
  card("Drizzle", :toad, :storm, :tide),
  card("Barley", :hare, :storm, :herb),
  card("Flicker", :owl, :storm, :moon),
  card("Rumble", :dragon, :storm, :song),
  card("Tango", :cat, :song, :fire),
  card("Bubble", :axolotl, :song, :tide),
  card("Adagio", :snail, :song, :herb),
  card("Lullaby", :moth, :song, :moon),
  card("Echo", :bat, :song, :storm),
]
