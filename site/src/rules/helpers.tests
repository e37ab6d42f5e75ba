import ./animals { Animal, deck }

pub fn animal(name: Str) -> Animal {
  deck.first_where(card => card.name == name) else panic("the deck has no such animal")
}

pub fn named(names: [Str]) -> List<Animal> { names.map(animal) }
