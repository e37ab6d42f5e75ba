// What a careful player could work out about a rival. Nothing here is given a secret list.
import ./animals { Animal, Talent }
import ./level { Level }
import ./needs { Line, Needs, every_list }
import ./percent { percent }
import ./pointing { Pointing }
import ./ranking { Ranking }
import ./rivals { bait, rank_by_need }
import ./round { Round, household }
import ./seats { Seat, seat_count }
import ./show { Show, as_dealt }
import ./wariness { is_wary, rank_as_seen, seen_by }

// The suspects are the lists that would explain everything that this rival has done.
pub data Notes { seat: Seat, animals: List<Animal>, is_wary: Bool, suspects: List<Needs> }

pub fn Notes.new(seat: Seat, rumor: Talent, level: Level, rounds: [Round]) -> Notes {
  claim result.seat == seat and result.animals == household(rounds, seat)
  claim result.is_wary == is_wary(seat, level, rounds)
  claim every list: Needs {
    result.suspects.has(list)
      == (every_list.has(list) and fits(list, seat, rumor, level, rounds, rounds.size))
  }

  var suspects = every_list.filter(list => Line.all.any(line => list.talent(line) == rumor))
  for at, round in rounds {
    invariant every list: Needs {
      suspects.has(list) == (every_list.has(list) and fits(list, seat, rumor, level, rounds, at))
    }

    animals_then = household(rounds[..at], seat)
    seeming = seen_by(seat, is_wary(seat, level, rounds[..at]), round.show)
    suspects.retain(list => explains(rank_by_need(seat, list, animals_then, seeming), seat, round))
  }

  Notes { seat, animals: household(rounds, seat), is_wary: is_wary(seat, level, rounds), suspects }
}

// The list has the rumored talent, and explains this many of the rounds.
spec fn fits(
  list: Needs,
  seat: Seat,
  rumor: Talent,
  level: Level,
  rounds: [Round],
  count: Int,
) -> Bool {
  (rumor == list.first or rumor == list.second or rumor == list.third) and every at in 0..count {
    explains(rank_as_seen(seat, list, level, rounds[..at], rounds[at].show), seat, rounds[at])
  }
}

// Keeps the lists that would have groomed just as this rival did, in the round that followed
// `earlier`. The glamour shows a talent, and not which of the owners who let it slip was meant.
pub fn Notes.learn_from_grooming(
  edit self,
  rumors: [Talent; seat_count],
  earlier: [Round],
  show: Show,
) {
  claim self == Notes { ..old self, suspects: @suspects }
  claim every list: Needs {
    @suspects.has(list)
      == ((old @suspects).has(list) and explains_grooming(list, @seat, rumors, earlier, show))
  }

  seat = @seat
  @suspects.retain(list => explains_grooming(list, seat, rumors, earlier, show))
}

pub fn explains_grooming(
  list: Needs,
  rival: Seat,
  rumors: [Talent; seat_count],
  earlier: [Round],
  show: Show,
) -> Bool {
  own = show[rival]
  bait(rival, list, household(earlier, rival), rumors, as_dealt(show))
    == if own.is_groomed_by(rival) { own.glamour?.talent } else { none }
}

spec fn is_best_present(ranking: Ranking, hands: Pointing, animal: Seat) -> Bool {
  hands.is_present[animal] and every other: Seat {
    not (hands.is_present[other] and ranking.prefers(other, animal))
  }
}

internal fn explains(ranking: Ranking, seat: Seat, round: Round) -> Bool {
  claim result == every hands in round.swap.pointings {
    if hands.is_present[seat] { is_best_present(ranking, hands, hands.targets[seat]) }
  }

  round.swap.pointings.all(
    hands => not hands.is_present[seat] or hands.targets[seat] == ranking.favorite(hands.is_present)
  )
}

// Returns the chance, as a percentage, that the rival still lacks this talent.
pub fn Notes.chance_of_lacking(self, talent: Talent) -> Int {
  percent(@suspects.count(list => list.lacks(@animals, talent)), @suspects.size)
}
