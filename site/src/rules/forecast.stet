// Guesses how a round will go, from the notebook alone.
import random
import ./notebook { Notes, percent }
import ./ranking { Ranking }
import ./rivals { Show, rank_by_need }
import ./seats { Seat, all_seats, per_seat, player, seat_count }
import ./swap { Rankings, resolve }

// With this many, an estimate is seldom off by more than two or three points.
const rehearsal_count = 2000

// A rival's rankings of this round's animals, with one for each list that they're suspected of.
pub data Outlook { key seat: Seat, rankings: List<Ranking> }

// Where a rival is likeliest to point first, and the chance of that as a percentage.
pub data Hunch { key seat: Seat, target: Seat, chance: Int }

pub fn Outlook.new(notes: Notes, show: Show) -> Outlook {
  rankings = notes.suspects.map(list => rank_by_need(notes.seat, list, notes.animals, show))
  Outlook { seat: notes.seat, rankings }
}

pub fn Outlook.hunch(self) -> Hunch {
  votes = all_seats.map(animal => @rankings.count(ranking => ranking.order[0] == animal))
  target = all_seats.max_by(animal => votes[animal]) else panic("there are six seats")
  Hunch { seat: @seat, target, chance: percent(votes[target], @rankings.size) }
}

pub fn outlooks_from(all_notes: [Notes], show: Show) -> List<Outlook> {
  all_notes.map(notes => Outlook(notes, show))
}

pub fn hunches_from(outlooks: [Outlook]) -> List<Hunch> { outlooks.map(outlook => outlook.hunch()) }

// Estimates the player's chance of leaving with each animal, by rehearsing the round against
// suspected lists. The seed is fixed, so that the odds only move when the plan does.
pub fn odds(outlooks: [Outlook], ranking: Ranking) -> List<Int> {
  var rng = random.new(0), wins = [0; seat_count]
  var rankings: Rankings = per_seat(_ => ranking)
  for _ in 0..rehearsal_count {
    for outlook in outlooks {
      rankings[outlook.seat] = outlook.rankings[rng.below(outlook.rankings.size)]
    }

    wins[resolve(rankings).taken[player]] += 1
  }

  wins.map(count => percent(count, rehearsal_count))
}
