// All of a game's luck, which follows from one number.
import arrays
import random
import ./animals { Talent, deck }
import ./needs { Line, Needs, every_list }
import ./rivals { Show }
import ./seats { seat_count }

pub const round_count = 5
pub const deal_count = 999_999

pub type DealNumber = Int where 1 <= it <= deal_count

pub data Deal {
  lists: [Needs; seat_count],
  // Everyone lets slip one talent from their list, but not which line it's on.
  rumors: [Talent; seat_count],
  shows: [Show; round_count],
}

pub fn Deal.new(number: DealNumber) -> Deal {
  var rng = random.new(number)
  cards = rng.sample(deck, deck.size)
  lists: [Needs; seat_count] = arrays.filled_by(_ => every_list[rng.below(every_list.size)])
  Deal {
    lists,
    rumors: arrays.filled_by(seat => lists[seat].talent(Line.all[rng.below(Line.all.size)])),
    shows: arrays.filled_by(round => arrays.filled_by(seat => cards[round * seat_count + seat])),
  }
}
