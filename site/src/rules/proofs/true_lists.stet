// The notebook never rules out a rival's real list. These proofs are given the lists, and it isn't.
import ../animals { Talent }
import ../deal { Deal }
import ../game { Game, is_as_ranked }
import ../grooming { opening }
import ../level { Level }
import ../needs { no_list_is_missed }
import ../notebook { Notes, explains, explains_grooming }
import ../round { Round }
import ../seats { Seat, player, rival_seats }
import ../session { Session }
import ../show { Show, as_dealt, without_glamour_of }
import ../sight { Sight, sight_of }
import ../wariness { rank_as_seen }

// On every screen of every save, the notebook still suspects each rival's real list.
pub proof fn the_notebook_keeps_the_truth(now: Session, is_playing_back: Bool) {
  claim every notes in sight_of(now, is_playing_back).notebook() {
    notes.suspects.has(Deal(now.number).lists[notes.seat])
  }

  seen = sight_of(now, is_playing_back)
  prove every rival in rival_seats {
    seen.notes_on(rival).suspects.has(now.game().deal.lists[rival])
  } by {
    a_rival_stays_a_suspect(now, now.game(), is_playing_back and now.is_reviewing, rival)
  }
}

proof fn a_rival_stays_a_suspect(now: Session, played: Game, is_playing_back: Bool, rival: Seat) {
  require played.rounds.size == now.played.size and (now.is_reviewing or not is_playing_back)
  require rival != player and played.deal.lists[rival].lacks([], played.deal.rumors[rival])
  claim Sight(now, played, is_playing_back).notes_on(rival).suspects.has(played.deal.lists[rival])

  seen = Sight(now, played, is_playing_back)
  the_truth_stays_a_suspect(played, seen.rounds.size, rival, played.deal.rumors[rival])
  prove seen.rounds == played.rounds[..seen.rounds.size]
  if seen.show_in(rival - 1) is some(show) and played.level == :master {
    earlier = played.rounds[..rival - 1]
    prove seen.rounds[..rival - 1] == earlier
    prove without_glamour_of(player, show) == opening(played.deal, played.level, earlier)
    a_rival_grooms_by_their_list(played.deal, earlier, show, rival)
  }
}

// So long as the rumor is true, the pointing never rules out a rival's real list.
pub proof fn the_truth_stays_a_suspect(played: Game, count: Size, rival: Seat, rumor: Talent) {
  require rival != player and played.deal.lists[rival].lacks([], rumor)
  require count <= played.rounds.size
  claim Notes(rival, rumor, played.level, played.rounds[..count]).suspects
    .has(played.deal.lists[rival])

  (list, seen) = (played.deal.lists[rival], played.rounds[..count])
  no_list_is_missed(list)
  prove every at in 0..count {
    explains(rank_as_seen(rival, list, played.level, seen[..at], seen[at].show), rival, seen[at])
  } by {
    a_rival_points_by_their_list(played.deal, played.level, seen[..at], seen[at], rival)
  }
}

// Nor does their grooming, whatever the player has added to the cards since.
pub proof fn a_rival_grooms_by_their_list(dealt: Deal, earlier: [Round], show: Show, rival: Seat) {
  require rival == earlier.size + 1
  require without_glamour_of(player, show) == opening(dealt, :master, earlier)
  claim explains_grooming(dealt.lists[rival], rival, dealt.rumors, earlier, show)

  prove as_dealt(show) == dealt.shows[earlier.size]
}

proof fn a_rival_points_by_their_list(
  dealt: Deal,
  level: Level,
  earlier: [Round],
  round: Round,
  rival: Seat,
) {
  require rival != player and is_as_ranked(dealt, level, earlier, round)
  claim explains(rank_as_seen(rival, dealt.lists[rival], level, earlier, round.show), rival, round)
}
