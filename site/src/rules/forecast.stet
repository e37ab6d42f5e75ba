// Guesses how a round will go, from the notebook alone.
import ./notebook { Notes }
import ./percent { percent }
import ./ranking { Ranking }
import ./rivals { rank_by_need }
import ./seats { Seat, all_seats, per_seat, player, seat_count }
import ./show { Show }
import ./wariness { seen_by }

// A rival's rankings of this round's animals, with one for each list that they're suspected of.
pub data Outlook { key seat: Seat, rankings: List<Ranking> }

// Where a rival is likeliest to point first, and the chance of that as a percentage.
pub data Hunch { key seat: Seat, target: Seat, chance: Int }

pub fn Outlook.new(notes: Notes, show: Show) -> Outlook {
  seeming = seen_by(notes.seat, notes.is_wary, show)
  rankings = notes.suspects.map(list => rank_by_need(notes.seat, list, notes.animals, seeming))
  Outlook { seat: notes.seat, rankings }
}

pub fn Outlook.hunch(self) -> Hunch {
  votes = all_seats.map(animal => @rankings.count(ranking => ranking.order[0] == animal))
  target = all_seats.max_by(animal => votes[animal]) else panic("there are six seats")
  Hunch { seat: @seat, target, chance: percent(votes[target], @rankings.size) }
}

pub fn outlooks_from(all_notes: [Notes], show: Show) -> List<Outlook> {
  all_notes.map(notes => Outlook(notes, show))
}

pub fn hunches_from(outlooks: [Outlook]) -> List<Hunch> { outlooks.map(outlook => outlook.hunch()) }

// Returns the player's chance of leaving with each animal, over all the ways that the rivals might
// rank. A sample could miss a rare one, and call it impossible.
pub fn odds(outlooks: [Outlook], ranking: Ranking) -> List<Int> {
  var possible = per_seat(_ => List.filled(1, ranking)), wins = [0; seat_count]
  for outlook in outlooks { possible[outlook.seat] = outlook.rankings }
  count_wins(edit possible, [true; seat_count], [player], edit wins)
  wins.map(count => percent(count, wins.sum()))
}

// There can be 60^5 ways, which is too many to resolve one by one. But rings may leave in any order
// without changing who gets what, so this follows just the trail of fingers from the player. At its
// end, the rankings that point the same way are counted together. `possible` ends up as it began.
fn count_wins(
  edit possible: [List<Ranking>; seat_count],
  is_present: [Bool; seat_count],
  trail: [Seat],
  edit wins: [Int; seat_count],
) {
  seat = trail[trail.size - 1]
  rankings = replace(edit possible[seat], [])
  var by_target = per_seat(_ => List<Ranking>())
  for ranking in rankings { by_target[ranking.favorite(is_present)].push(ranking) }

  for target in all_seats {
    if by_target[target].is_empty() { continue }
    possible[seat] = replace(edit by_target[target], [])
    match trail.find(target) {
      none => count_wins(edit possible, is_present, trail + [target], edit wins)
      // The ring has the player in it.
      some(0) => {
        var ways = 1
        for remaining in possible { ways *= remaining.size }
        wins[if seat == player { player } else { trail[1] }] += ways
      }
      // A ring of rivals leaves, and whoever pointed into it points again.
      some(start) => {
        is_left = per_seat(other => is_present[other] and not trail[start..].has(other))
        count_wins(edit possible, is_left, trail[..start], edit wins)
      }
    }
  }

  possible[seat] = rankings
}
