// What a careful player could work out about a rival. Nothing here is given a secret list.
import ./animals { Animal, Talent }
import ./game { Round, household }
import ./needs { Line, Needs, every_list }
import ./ranking { Ranking }
import ./rivals { Show, rank_by_need }
import ./seats { Seat }

// The suspects are the lists that would explain everything that this rival has done.
pub data Notes { seat: Seat, animals: List<Animal>, suspects: List<Needs> }

pub fn Notes.new(seat: Seat, rumor: Talent, rounds: [Round]) -> Notes {
  var suspects = every_list.filter(list => Line.all.any(line => list.talent(line) == rumor))
  for at, round in rounds {
    animals_then = household(rounds[..at], seat)
    suspects.retain(
      list => explains(rank_by_need(seat, list, animals_then, round.show), seat, round)
    )
  }

  Notes { seat, animals: household(rounds, seat), suspects }
}

fn explains(ranking: Ranking, seat: Seat, round: Round) -> Bool {
  round.swap.pointings.all(
    hands => not hands.is_present[seat] or hands.targets[seat] == ranking.favorite(hands.is_present)
  )
}

// Returns the chance, as a percentage, that the rival still lacks this talent.
pub fn Notes.chance_of_lacking(self, talent: Talent) -> Int {
  percent(@suspects.count(list => list.lacks(@animals, talent)), @suspects.size)
}

// Rounds to the nearest, except that 0 and 100 are kept for "none" and "all".
pub fn percent(part: Size, whole: Size) -> Int {
  require part <= whole and whole > 0
  claim (result == 0) == (part == 0) and (result == 100) == (part == whole)

  if part == 0 { return 0 }
  if part == whole { return 100 }
  ((100 * part + whole / 2) / whole).clamp(1, 99)
}
