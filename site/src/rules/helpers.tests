import ./animals { Animal, deck }
import ./ranking { Ranking }
import ./seats { Seat, all_seats }

pub fn animal(name: Str) -> Animal {
  deck.first_where(card => card.name == name) else panic("the deck has no such animal")
}

pub fn named(names: [Str]) -> List<Animal> { names.map(animal) }

// The ranking starts with these animals, and the rest follow in the order of the seats.
pub fn wishing(first: [Seat]) -> Ranking {
  Ranking { order: first + all_seats.filter(seat => not first.has(seat)) }
}
