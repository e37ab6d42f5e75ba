// All that the page saves: the deal's number, the level, and the player's choices. The rest of a
// game is worked out again from these, so a save can't hold a swap that the rules wouldn't make.
import json { Json }
import ./animals { Animal, Talent }
import ./deal { Deal, DealNumber, round_count }
import ./game { Game }
import ./grooming { Grooming, allowed, groom, opening }
import ./level { Level }
import ./ranking { Ranking }
import ./rivals { rank_by_need }
import ./round { Round, household }
import ./seats { Seat, player }

// The player's choices for one round.
pub data Plan {
  brushed: Seat = player,
  glamour: Talent? = none,
  // This is none while the player is content to rank by points.
  ranking: Ranking? = none,
}

pub fn Plan.grooming(self) -> Grooming? {
  claim result?.glamour == @glamour
  claim if result is some(chosen) { chosen.animal == @brushed }

  Grooming { animal: @brushed, glamour: try @glamour }
}

// The player isn't fooled by any glamour, so this ranks the animals as they were dealt.
pub fn Plan.ranking_in(self, current: Game) -> Ranking {
  require not current.is_over()
  claim if @ranking is some(chosen) { result == chosen }

  @ranking else current.rank(player, current.deal.shows[current.rounds.size])
}

pub data Session {
  number: DealNumber,
  level: Level = :novice,
  played: List<Plan> = [],
  plan: Plan = Plan {},
  // This is true from the bell until the player has finished looking at the round.
  is_reviewing: Bool = false,
} where played.size <= round_count and not (is_reviewing and played.is_empty())

pub Session is Json

pub fn Session.game(self) -> Game {
  claim result.deal == Deal(@number)
    and result.level == @level
    and result.rounds.size == @played.size
  claim every seat: Seat { result.deal.lists[seat].lacks([], result.deal.rumors[seat]) }
  claim every at, plan in @played {
    plan.was_played(result.deal, @level, result.rounds[..at], result.rounds[at])
  }

  var current = Game(Deal(@number), @level)
  for count, next in @played {
    invariant current.deal == Deal(@number)
      and current.level == @level
      and current.rounds.size == count
    invariant every at in 0..count {
      @played[at].was_played(current.deal, @level, current.rounds[..at], current.rounds[at])
    }

    spec before = current
    current.play(next.grooming(), next.ranking_in(current))
    prove current.rounds[..count] == before.rounds
    prove next.was_played(current.deal, @level, before.rounds, current.rounds[count])
    prove every at in 0..count { current.rounds[..at] == before.rounds[..at] }
  }

  current
}

// The round has the next six cards with any rival's glamour, this plan's glamour if it's allowed,
// and this plan's ranking. If the player chose none, that's by the points of the cards as dealt.
spec fn Plan.was_played(self, dealt: Deal, level: Level, earlier: [Round], round: Round) -> Bool {
  cards = dealt.shows[earlier.size]
  show = opening(dealt, level, earlier)
  round.show == groom(show, allowed(@grooming(), level, earlier, show)) and match @ranking {
    some(chosen) => round.ranking == chosen
    none =>
      round.ranking == rank_by_need(player, dealt.lists[player], household(earlier, player), cards)
  }
}

// The page works the whole game out again after each bell, and that never rewrites an earlier
// round.
pub proof fn history_stands(before: Session, after: Session, count: Size) {
  require before.number == after.number
    and before.level == after.level
    and count <= before.played.size
    and count <= after.played.size
  require before.played[..count] == after.played[..count]
  claim before.game().rounds[..count] == after.game().rounds[..count]

  if count > 0 { history_stands(before, after, count - 1) }
}

// Whatever was groomed, each household gets the very card that was dealt.
pub proof fn animals_go_home_as_dealt(now: Session, at: Size, seat: Seat) {
  require at < now.played.size

  spec owner = now.game().rounds[at].swap.taken[seat]
  claim household(now.game().rounds, seat)[at]
    == Animal { ..Deal(now.number).shows[at][owner], glamour: none }
}

// At Novice, every glamour that the player asks for is played, and there are no others.
pub proof fn only_the_player_grooms_at_novice(now: Session, at: Size) {
  require now.level == :novice and at < now.played.size
  claim now.game().rounds[at].show == groom(Deal(now.number).shows[at], now.played[at].grooming())
}

pub fn Session.is_planning(self) -> Bool { not @is_reviewing and @played.size < round_count }

pub fn Session.ring_bell(edit self) {
  // Ringing twice plays just one round.
  claim not @is_planning()
  claim if old @is_planning() {
    @played == old @played + [old @plan]
      and @number == old @number
      and @level == old @level
      and @plan == Plan {}
  } else {
    identical(self, old self)
  }

  if not @is_planning() { return }
  self = Session { ..self, played: @played + [@plan], plan: Plan {}, is_reviewing: true }
}
