// All of a game's luck, which follows from one number.
import random
import ./animals { Talent, deck }
import ./needs { Line, Needs, every_list }
import ./seats { per_seat, seat_count }
import ./show { Show }

pub const round_count = 5
pub const deal_count = 999_999

pub type DealNumber = Int where 1 <= it <= deal_count

pub data Deal {
  lists: [Needs; seat_count],
  // Everyone lets slip one talent from their list, but not which line it's on.
  rumors: [Talent; seat_count],
  shows: List<Show>,
} where shows.size == round_count and shows.all(show => show.all(card => card.glamour is none))

pub fn Deal.new(number: DealNumber) -> Deal {
  // Every rumor is true.
  claim every seat, list in result.lists { list.lacks([], result.rumors[seat]) }

  var rng = random.new(number)
  cards = rng.sample(deck, deck.size)
  lists: [Needs; seat_count] = per_seat(_ => every_list[rng.below(every_list.size)])
  Deal {
    lists,
    rumors: per_seat(seat => lists[seat].talent(Line.all[rng.below(Line.all.size)])),
    shows: List.filled_by(round_count, round => per_seat(seat => cards[round * seat_count + seat])),
  }
}
