// A game of five rounds.
import ./animals { Animal, Glamour, Talent }
import ./deal { Deal, round_count }
import ./level { Level }
import ./needs { Needs }
import ./ranking { Ranking }
import ./rivals { Show, as_dealt, bait, rank_by_need, without_glamour_of }
import ./seats { Seat, all_seats, per_seat, player, seat_count }
import ./swap { Rankings, Swap, resolve }

// How many glamours the player has for a whole game at Master.
pub const glamour_limit = 3

// The player's choice of an animal and a talent.
pub data Grooming { animal: Seat, glamour: Talent }

// A finished round, as the player saw it. The ranking is the player's own.
pub data Round { show: Show, ranking: Ranking, swap: Swap }

// A glamour wears off on the way home.
pub fn Round.animal_for(self, seat: Seat) -> Animal { @show[@swap.taken[seat]].without_glamour() }

// A household isn't stored, so it can only ever have one animal from each round.
pub fn household(rounds: [Round], seat: Seat) -> List<Animal> {
  claim result.size == rounds.size
  claim every at, round in rounds {
    result[at] == Animal { ..round.show[round.swap.taken[seat]], glamour: none }
  }

  claim every animal in result { animal.glamour is none }

  rounds.map(round => round.animal_for(seat))
}

pub fn groom(show: Show, grooming: Grooming?) -> Show {
  claim every seat: Seat { grooming?.animal == seat or result[seat] == show[seat] }
  claim if grooming is some(chosen) {
    result[chosen.animal] == Animal {
      ..show[chosen.animal],
      glamour: Glamour { talent: chosen.glamour, maker: player },
    }
  }

  var groomed = show
  if grooming is some(chosen) {
    groomed[chosen.animal] =
      show[chosen.animal].groomed(Glamour { talent: chosen.glamour, maker: player })
  }

  groomed
}

// Returns the rival who may groom in the round that follows these.
pub fn groomer(level: Level, earlier: [Round]) -> Seat? {
  if level == :master { Seat.of(earlier.size + 1) } else { none }
}

// Returns the next round's cards as the player finds them, which is after a rival's turn to groom.
pub fn opening(dealt: Deal, level: Level, earlier: [Round]) -> Show {
  require earlier.size < round_count
  claim as_dealt(result) == dealt.shows[earlier.size]

  // Only at Master, only in their turn and only on their own animal does a rival groom.
  claim every seat: Seat {
    if level == :master and seat == earlier.size + 1 {
      result[seat].glamour?.talent == bait(
        seat,
        dealt.lists[seat],
        household(earlier, seat),
        dealt.rumors,
        dealt.shows[earlier.size],
      )
    } else {
      result[seat].glamour is none
    }
  }

  claim every seat: Seat {
    result[seat].glamour is none or result[seat].glamour?.maker == seat
  }

  var cards = dealt.shows[earlier.size]
  if groomer(level, earlier) is some(rival)
      and bait(rival, dealt.lists[rival], household(earlier, rival), dealt.rumors, cards)
        is some(talent) {
    cards[rival] = cards[rival].groomed(Glamour { talent, maker: rival })
  }

  cards
}

// True once a rival has left one of these rounds with an animal wearing someone else's glamour.
pub fn is_wary(seat: Seat, level: Level, rounds: [Round]) -> Bool {
  claim result
    == (level == :master and seat != player and any round in rounds {
      round.show[round.swap.taken[seat]].glamour is some(glamour) and glamour.maker != seat
    })

  level == :master and seat != player and rounds.any(round => round.fooled(seat))
}

fn Round.fooled(self, seat: Seat) -> Bool {
  animal = @show[@swap.taken[seat]]
  animal.glamour is not none and not animal.is_groomed_by(seat)
}

// Returns the cards as they seem to a rival. Nobody is fooled by their own glamour.
pub fn seen_by(rival: Seat, is_rival_wary: Bool, show: Show) -> Show {
  claim every seat: Seat {
    is_fooled = not is_rival_wary and show[seat].glamour?.maker != rival
    result[seat]
      == Animal { ..show[seat], glamour: if is_fooled { show[seat].glamour } else { none } }
  }

  if is_rival_wary { as_dealt(show) } else { without_glamour_of(rival, show) }
}

// How a rival with this list would rank, in the round that follows these.
pub fn rank_as_seen(
  rival: Seat,
  list: Needs,
  level: Level,
  earlier: [Round],
  show: Show,
) -> Ranking {
  seeming = seen_by(rival, is_wary(rival, level, earlier), show)
  rank_by_need(rival, list, household(earlier, rival), seeming)
}

pub fn Round.has_players_glamour(self) -> Bool {
  claim result == any seat: Seat { @show[seat].glamour?.maker == player }

  @show.any(animal => animal.is_groomed_by(player))
}

pub fn glamours_spent(rounds: [Round]) -> Int {
  claim result
    == rounds.count(round => any seat: Seat { round.show[seat].glamour?.maker == player })

  rounds.count(round => round.has_players_glamour())
}

// There's no limit at Novice.
pub fn glamours_left(level: Level, rounds: [Round]) -> Int? {
  match level {
    :novice => none
    :master => glamour_limit - glamours_spent(rounds)
  }
}

pub type Game {
  pub readonly deal: Deal,
  pub readonly level: Level,
  pub readonly rounds: List<Round>,
}
  claim @rounds.size <= round_count
  claim if @level == :master { glamours_spent(@rounds) <= 3 }
  claim every at, round in @rounds {
    is_fairly_groomed(opening(@deal, @level, @rounds[..at]), round.show)
  }
  claim every at, round in @rounds { is_as_ranked(@deal, @level, @rounds[..at], round) }

pub fn Game.new(take deal: Deal, level: Level) -> Game { Game { deal, level, rounds: [] } }

pub fn Game.is_over(self) -> Bool { @rounds.size == round_count }

// A save can be edited to ask for any grooming, so the limits are kept here and not by the page.
pub fn allowed(grooming: Grooming?, level: Level, earlier: [Round], show: Show) -> Grooming? {
  claim result is none or result == grooming
  claim if grooming is some(chosen) {
    (result is none)
      == (show[chosen.animal].glamour is not none
        or (level == :master and glamours_spent(earlier) == 3))
  }

  chosen = try grooming
  if can_groom(show[chosen.animal], level, earlier) { chosen } else { none }
}

pub fn can_groom(animal: Animal, level: Level, earlier: [Round]) -> Bool {
  animal.glamour is none and glamours_left(level, earlier) != 0
}

pub fn Game.opening(self) -> Show {
  require not @is_over()

  opening(@deal, @level, @rounds)
}

// Does nothing once the game is over.
pub fn Game.play(edit self, grooming: Grooming?, ranking: Ranking) {
  claim identical(@deal, old @deal) and @level == old @level
  claim @rounds.size == min(old @rounds.size + 1, round_count)
  claim every at, round in old @rounds { identical(@rounds[at], round) }
  claim if not old @is_over() {
    at = old @rounds.size
    round = @rounds[at]
    round.show == groom(old @opening(), allowed(grooming, @level, old @rounds, old @opening()))
      and round.ranking == ranking
      and nobody_loses(old self, ranking, round)
  }

  if @is_over() { return }
  show = @opening()
  @rounds.push(@next_round(groom(show, allowed(grooming, @level, @rounds, show)), ranking))
}

fn Game.next_round(self, show: Show, ranking: Ranking) -> Round {
  claim result.show == show and result.ranking == ranking
  claim is_as_ranked(@deal, @level, @rounds, result)
  claim nobody_loses(self, ranking, result)

  // However the player ranks, no rival ends up with an animal that looked worse than their own.
  claim every seat: Seat {
    seat == player
      or @seeming_gain(seat, show, result.swap.taken[seat]) >= @seeming_gain(seat, show, seat)
  }

  rankings: Rankings = per_seat(seat => if seat == player { ranking } else { @rank(seat, show) })
  Round { show, ranking, swap: resolve(rankings) }
}

// The player has groomed at most one animal, and not one that already had a glamour.
pub spec fn is_fairly_groomed(found: Show, played: Show) -> Bool {
  without_glamour_of(player, played) == found and every a: Seat {
    every b: Seat {
      a == b or not (played[a].is_groomed_by(player) and played[b].is_groomed_by(player))
    }
  }
}

// Whatever was groomed, and by whomever, a wary rival ranked the cards that were dealt.
pub proof fn no_glamour_sways_the_wary(played: Game, at: Size, rival: Seat) {
  require at < played.rounds.size and is_wary(rival, played.level, played.rounds[..at])

  spec (list, earlier) = (played.deal.lists[rival], played.rounds[..at])
  claim rank_as_seen(rival, list, played.level, earlier, played.rounds[at].show)
    == rank_by_need(rival, list, household(earlier, rival), played.deal.shows[at])
}

// The swap is the one that these six rankings resolve to: the one that the player submitted, and
// each rival's own, from their own list and the rounds before this one.
pub spec fn is_as_ranked(dealt: Deal, level: Level, earlier: [Round], round: Round) -> Bool {
  round.swap == resolve([
    round.ranking,
    rank_as_seen(1, dealt.lists[1], level, earlier, round.show),
    rank_as_seen(2, dealt.lists[2], level, earlier, round.show),
    rank_as_seen(3, dealt.lists[3], level, earlier, round.show),
    rank_as_seen(4, dealt.lists[4], level, earlier, round.show),
    rank_as_seen(5, dealt.lists[5], level, earlier, round.show),
  ])
}

// The player has nothing that they ranked below their own animal, and no rival has one that looked
// worth fewer points than theirs.
spec fn nobody_loses(before: Game, ranking: Ranking, round: Round) -> Bool {
  taken = round.swap.taken
  not ranking.prefers(player, taken[player]) and every seat: Seat {
    seat == player
      or before.seeming_gain(seat, round.show, taken[seat])
        >= before.seeming_gain(seat, round.show, seat)
  }
}

pub fn Game.rank(self, seat: Seat, show: Show) -> Ranking {
  claim every a: Seat {
    every b: Seat {
      @seeming_gain(seat, show, a) <= @seeming_gain(seat, show, b) or result.prefers(a, b)
    }
  }

  rank_as_seen(seat, @deal.lists[seat], @level, @rounds, show)
}

spec fn Game.seeming_gain(self, seat: Seat, show: Show, animal: Seat) -> Int {
  seeming = seen_by(seat, is_wary(seat, @level, @rounds), show)
  @deal.lists[seat].gain(household(@rounds, seat), seeming[animal])
}

pub fn Game.score(self, seat: Seat) -> Int { score_after(@deal, @rounds, seat) }

fn score_after(dealt: Deal, rounds: [Round], seat: Seat) -> Int {
  dealt.lists[seat].score(household(rounds, seat))
}

pub fn Game.place(self, seat: Seat) -> Int {
  claim (result == 1) == every other: Seat { @score(other) <= @score(seat) }
  claim 1 <= result <= seat_count

  place_after(@deal, @rounds, seat)
}

// First place is 1, and equal scores share a place.
fn place_after(dealt: Deal, rounds: [Round], seat: Seat) -> Int {
  spec points = dealt.lists[seat].score(household(rounds, seat))
  claim result == 1 + households_above(points, dealt, rounds)
  claim (result == 1)
    == every other: Seat { dealt.lists[other].score(household(rounds, other)) <= points }

  own = score_after(dealt, rounds, seat)
  1 + all_seats.count(other => score_after(dealt, rounds, other) > own)
}

// Counts the households that score more than this on their own lists.
pub spec fn households_above(points: Int, dealt: Deal, rounds: [Round]) -> Int {
  all_seats.count(seat => dealt.lists[seat].score(household(rounds, seat)) > points)
}

// One household is placed ahead of another just when it scores more on its own list.
pub proof fn places_follow_scores(played: Game, a: Seat, b: Seat) {
  claim (played.place(a) < played.place(b))
    == (played.deal.lists[a].score(household(played.rounds, a))
      > played.deal.lists[b].score(household(played.rounds, b)))

  // Without these steps, the proof needs the longer search.
  fewer_are_above_more(played.score(a), played.score(b), played.deal, played.rounds)
  fewer_are_above_more(played.score(b), played.score(a), played.deal, played.rounds)
}

proof fn fewer_are_above_more(more: Int, less: Int, dealt: Deal, rounds: [Round]) {
  claim if more >= less {
    households_above(more, dealt, rounds) <= households_above(less, dealt, rounds)
  }

  claim every seat: Seat {
    if more > less and more == score_after(dealt, rounds, seat) {
      households_above(more, dealt, rounds) < households_above(less, dealt, rounds)
    }
  }
}
