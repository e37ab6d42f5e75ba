// The deck of animals, and what grooming does to one.

pub table Talent | label: Str {
  fire           | "Fire"
  tide           | "Tide"
  herb           | "Herb"
  moon           | "Moon"
  storm          | "Storm"
  song           | "Song"
}

pub type Species = cat | owl | toad | fox | hare | bat | snail | moth | dragon | axolotl

// An animal has two stars in its gift, one in its knack, and one more in a trick if it's groomed.
pub data Animal {
  key name: Text,
  species: Species,
  gift: Talent,
  knack: Talent,
  trick: Talent? = none,
}

pub fn Animal.stars(self, talent: Talent) -> Int {
  claim 0 <= result <= 4

  var stars = 0
  if @gift == talent { stars += 2 }
  if @knack == talent { stars += 1 }
  if @trick == talent { stars += 1 }
  stars
}

// Returns the talents that it has stars in, strongest first.
pub fn Animal.talents(self) -> List<Talent> {
  Talent.all.filter(talent => @stars(talent) > 0).sorted_by(talent => -@stars(talent))
}

pub fn Animal.groomed(self, trick: Talent) -> Animal {
  claim every talent: Talent {
    if @trick is none {
      result.stars(talent) == @stars(talent) + (if talent == trick { 1 } else { 0 })
    }
  }

  Animal { ..self, trick }
}

fn card(name: Str, species: Species, gift: Talent, knack: Talent) -> Animal {
  Animal { name, species, gift, knack }
}

// Each pairing of a gift with a different knack appears once, which makes five rounds of six.
pub const deck: List<Animal> = [
  card("Kettle", :dragon, :fire, :tide),
  card("Pepper", :fox, :fire, :herb),
  card("Wick", :moth, :fire, :moon),
  card("Cinder", :cat, :fire, :storm),
  card("Bellows", :toad, :fire, :song),
  card("Simmer", :axolotl, :tide, :fire),
  card("Puddle", :snail, :tide, :herb),
  card("Neap", :owl, :tide, :moon),
  card("Squall", :bat, :tide, :storm),
  card("Shanty", :hare, :tide, :song),
  card("Nettle", :dragon, :herb, :fire),
  card("Cress", :toad, :herb, :tide),
  card("Sorrel", :moth, :herb, :moon),
  card("Thistle", :axolotl, :herb, :storm),
  card("Reed", :snail, :herb, :song),
  card("Dusk", :fox, :moon, :fire),
  card("Pearl", :cat, :moon, :tide),
  card("Mallow", :hare, :moon, :herb),
  card("Omen", :owl, :moon, :storm),
  card("Vesper", :bat, :moon, :song),
  card("Flint", :fox, :storm, :fire),
  card("Drizzle", :toad, :storm, :tide),
  card("Barley", :hare, :storm, :herb),
  card("Flicker", :owl, :storm, :moon),
  card("Rumble", :dragon, :storm, :song),
  card("Tango", :cat, :song, :fire),
  card("Bubble", :axolotl, :song, :tide),
  card("Adagio", :snail, :song, :herb),
  card("Lullaby", :moth, :song, :moon),
  card("Echo", :bat, :song, :storm),
]
