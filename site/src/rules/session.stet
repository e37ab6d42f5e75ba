// All that the page saves: the deal's number, and the player's choices. The rest of a game is
// worked out again from these, so a save can't hold a swap that the rules wouldn't make.
import json { Json }
import ./animals { Animal, Talent }
import ./deal { Deal, DealNumber, round_count }
import ./game { Game, Grooming }
import ./ranking { Ranking }
import ./seats { Seat, player }

// The player's choices for one round.
pub data Plan {
  brushed: Seat = player,
  glamour: Talent? = none,
  // This is none while the player is content to rank by points.
  ranking: Ranking? = none,
}

pub fn Plan.grooming(self) -> Grooming? { Grooming { animal: @brushed, glamour: try @glamour } }

// The player isn't fooled by their own glamour, so this ranks the animals as they were dealt.
pub fn Plan.ranking_in(self, current: Game) -> Ranking {
  require not current.is_over()
  claim if @ranking is some(chosen) { result == chosen }

  @ranking else current.rank(player, current.deal.shows[current.rounds.size])
}

pub data Session {
  number: DealNumber,
  played: List<Plan> = [],
  plan: Plan = Plan {},
  // This is true from the bell until the player has finished looking at the round.
  is_reviewing: Bool = false,
} where played.size <= round_count and not (is_reviewing and played.is_empty())

pub Session is Json

pub fn Session.game(self) -> Game {
  var current = Game(Deal(@number))
  for plan in @played { current.play(plan.grooming(), plan.ranking_in(current)) }
  current
}

// Returns what the player would have won in the last round without grooming, if they did groom.
pub fn Session.prize_without_glamour(self) -> Animal? {
  var plans = copy @played
  last = try plans.pop()
  if last.glamour is none { return none }
  plans.push(Plan { ..last, glamour: none })
  Session { number: @number, played: plans }.game().rounds.last()?.animal_for(player)
}

pub fn Session.is_planning(self) -> Bool { not @is_reviewing and @played.size < round_count }

pub fn Session.ring_bell(edit self) {
  // Ringing twice plays just one round.
  claim not @is_planning()
  claim if old @is_planning() {
    @played == old @played + [old @plan]
  } else {
    identical(self, old self)
  }

  if not @is_planning() { return }
  self = Session { number: @number, played: @played + [@plan], is_reviewing: true }
}
