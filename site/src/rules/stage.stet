// Which screen a save is on, with what the player may see there.
import ./game { Game }
import ./grooming { Grooming, allowed, groom }
import ./ranking { Ranking }
import ./round { Round }
import ./seats { player }
import ./session { Session, history_stands }
import ./show { Show }

// Only the end has the whole game, with every list.
pub type Stage = planning(Show, Grooming?, Ranking) | reviewing(Round) | finished(Game)

pub fn Stage.new(now: Session, current: Game) -> Stage {
  require current.rounds.size == now.played.size
  claim (result is :finished(_)) == (current.is_over() and not now.is_reviewing)

  if now.is_planning() {
    show = current.opening()
    :planning(
      show,
      allowed(now.plan.grooming(), current.level, current.rounds, show),
      now.plan.ranking_in(current),
    )
  } else if now.is_reviewing {
    :reviewing(current.rounds[current.rounds.size - 1])
  } else {
    :finished(current)
  }
}

pub fn stage_of(now: Session) -> Stage { Stage(now, now.game()) }

// Every bell leads to a review of the cards, the glamour and the ranking that were on show.
pub proof fn the_bell_plays_what_was_shown(now: Session) {
  claim (stage_of(now) is :planning(_, _, _)) == (now.played.size < 5 and not now.is_reviewing)
  claim if stage_of(now) is :planning(show, grooming, wishes) {
    stage_of(after_bell(now)) is :reviewing(round)
      and round.show == groom(show, grooming)
      and round.ranking == wishes
      and not wishes.prefers(player, round.swap.taken[player])
  }

  history_stands(now, after_bell(now), now.played.size)
}

internal spec fn after_bell(now: Session) -> Session {
  var next = now
  next.ring_bell()
  next
}
