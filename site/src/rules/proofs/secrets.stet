// What the player is given depends only on what they've been shown.
import ../forecast { hunches_from, odds, outlooks_from }
import ../game { Game }
import ../grooming { groom }
import ../seats { player }
import ../session { Session }
import ../sight { Sight }
import ../stage { Stage }

// The rivals' lists may differ, and so may any cards and grooming that haven't been shown.
spec fn look_alike(now: Session, a: Game, b: Game) -> Bool {
  a.level == b.level
    and a.deal.lists[player] == b.deal.lists[player]
    and a.deal.rumors == b.deal.rumors
    and a.rounds == b.rounds
    and if now.is_planning() { a.opening() == b.opening() }
}

// Two games that have looked alike so far give the same stage, notebook, place, hunches and odds.
pub proof fn secrets_are_kept(now: Session, a: Game, b: Game, is_playing_back: Bool) {
  require a.rounds.size == now.played.size and look_alike(now, a, b)
  require now.is_reviewing or not is_playing_back
  claim Stage(now, a) is :finished(_) or Stage(now, a) == Stage(now, b)
  claim Sight(now, a, is_playing_back) == Sight(now, b, is_playing_back)
  claim Sight(now, a, is_playing_back).notebook() == Sight(now, b, is_playing_back).notebook()
  claim Sight(now, a, is_playing_back).place_range() == Sight(now, b, is_playing_back).place_range()
  claim Sight(now, a, false).odds_without_glamour() == Sight(now, b, false).odds_without_glamour()
  claim if Stage(now, a) is :planning(show_a, grooming_a, wishes_a)
      and Stage(now, b) is :planning(show_b, grooming_b, wishes_b) {
    from_a = outlooks_from(Sight(now, a, false).notebook(), groom(show_a, grooming_a))
    from_b = outlooks_from(Sight(now, b, false).notebook(), groom(show_b, grooming_b))
    hunches_from(from_a) == hunches_from(from_b)
      and odds(from_a, wishes_a) == odds(from_b, wishes_b)
  }
}
