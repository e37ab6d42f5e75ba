// A game of five rounds.
import ./deal { Deal, round_count }
import ./grooming { Grooming, allowed, glamours_spent, groom, is_fairly_groomed, opening }
import ./level { Level }
import ./ranking { Ranking }
import ./rivals { rank_by_need }
import ./round { Round, household }
import ./seats { Seat, per_seat, player }
import ./show { Show }
import ./swap { Rankings, resolve }
import ./wariness { is_wary, rank_as_seen, seen_by }

pub type Game {
  pub readonly deal: Deal,
  pub readonly level: Level,
  pub readonly rounds: List<Round>,
}
  claim @rounds.size <= round_count
  claim if @level == :master { glamours_spent(@rounds) <= 3 }
  claim every at, round in @rounds {
    is_fairly_groomed(opening(@deal, @level, @rounds[..at]), round.show)
  }
  claim every at, round in @rounds { is_as_ranked(@deal, @level, @rounds[..at], round) }

pub fn Game.new(take deal: Deal, level: Level) -> Game { Game { deal, level, rounds: [] } }

pub fn Game.is_over(self) -> Bool { @rounds.size == round_count }

pub fn Game.opening(self) -> Show {
  require not @is_over()

  opening(@deal, @level, @rounds)
}

// Does nothing once the game is over.
pub fn Game.play(edit self, grooming: Grooming?, ranking: Ranking) {
  claim identical(@deal, old @deal) and @level == old @level
  claim @rounds.size == min(old @rounds.size + 1, round_count)
  claim every at, round in old @rounds { identical(@rounds[at], round) }
  claim if not old @is_over() {
    at = old @rounds.size
    round = @rounds[at]
    round.show == groom(old @opening(), allowed(grooming, @level, old @rounds, old @opening()))
      and round.ranking == ranking
      and nobody_loses(old self, ranking, round)
  }

  if @is_over() { return }
  show = @opening()
  @rounds.push(@next_round(groom(show, allowed(grooming, @level, @rounds, show)), ranking))
}

fn Game.next_round(self, show: Show, ranking: Ranking) -> Round {
  claim result.show == show and result.ranking == ranking
  claim is_as_ranked(@deal, @level, @rounds, result)
  claim nobody_loses(self, ranking, result)

  rankings: Rankings = per_seat(seat => if seat == player { ranking } else { @rank(seat, show) })
  Round { show, ranking, swap: resolve(rankings) }
}

// The swap is the one that these six rankings resolve to: the one that the player submitted, and
// each rival's own, from their own list and the rounds before this one.
pub spec fn is_as_ranked(dealt: Deal, level: Level, earlier: [Round], round: Round) -> Bool {
  round.swap == resolve([
    round.ranking,
    rank_as_seen(1, dealt.lists[1], level, earlier, round.show),
    rank_as_seen(2, dealt.lists[2], level, earlier, round.show),
    rank_as_seen(3, dealt.lists[3], level, earlier, round.show),
    rank_as_seen(4, dealt.lists[4], level, earlier, round.show),
    rank_as_seen(5, dealt.lists[5], level, earlier, round.show),
  ])
}

// The player has nothing that they ranked below their own animal, and no rival has one that looked
// worth fewer points than theirs.
spec fn nobody_loses(before: Game, ranking: Ranking, round: Round) -> Bool {
  taken = round.swap.taken
  not ranking.prefers(player, taken[player]) and every seat: Seat {
    seat == player
      or before.seeming_gain(seat, round.show, taken[seat])
        >= before.seeming_gain(seat, round.show, seat)
  }
}

pub fn Game.rank(self, seat: Seat, show: Show) -> Ranking {
  claim every a: Seat {
    every b: Seat {
      @seeming_gain(seat, show, a) <= @seeming_gain(seat, show, b) or result.prefers(a, b)
    }
  }

  rank_as_seen(seat, @deal.lists[seat], @level, @rounds, show)
}

spec fn Game.seeming_gain(self, seat: Seat, show: Show, animal: Seat) -> Int {
  seeming = seen_by(seat, is_wary(seat, @level, @rounds), show)
  @deal.lists[seat].gain(household(@rounds, seat), seeming[animal])
}

pub fn Game.score(self, seat: Seat) -> Int { @deal.lists[seat].score(household(@rounds, seat)) }

// Whatever was groomed, and by whomever, a wary rival ranked the cards that were dealt.
pub proof fn no_glamour_sways_the_wary(played: Game, at: Size, rival: Seat) {
  require at < played.rounds.size and is_wary(rival, played.level, played.rounds[..at])

  spec (list, earlier) = (played.deal.lists[rival], played.rounds[..at])
  claim rank_as_seen(rival, list, played.level, earlier, played.rounds[at].show)
    == rank_by_need(rival, list, household(earlier, rival), played.deal.shows[at])
}
