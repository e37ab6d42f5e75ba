// The range of places that the player is shown holds the true one, and moves only when it should.
import ../deal { Deal }
import ../notebook { Notes }
import ../place_range { no_place_is_left_out, range_allowed }
import ../places { households_above, place_of }
import ../round { Round, household }
import ../seats { Seat, player }
import ../session { Plan, Session, history_stands }
import ../sight { sight_of }
import ../stage { after_bell }
import ./true_lists { the_notebook_keeps_the_truth }

// On every screen of every save, the range holds the true place. That goes by the score that's
// shown beside it, and by what the rivals' households score after the very same rounds.
pub proof fn the_place_is_true(now: Session, is_playing_back: Bool) {
  spec seen = sight_of(now, is_playing_back)
  spec (lists, own) = (Deal(now.number).lists, seen.list.score(seen.housed()))
  spec place = 1 + households_above(own, Deal(now.number), seen.rounds)
  claim seen.rounds
    == now.game().rounds[
      ..now.played.size - (if is_playing_back and now.is_reviewing { 1 } else { 0 })
    ]
  claim (seen.place_range() is none) == seen.rounds.is_empty()
  claim if seen.place_range() is some(range) { 1 <= range.best <= place <= range.worst <= 6 }

  // The player is never told that they lead when they don't, nor anything that the end takes back.
  claim if seen.place_range()?.worst == 1 {
    every seat: Seat { lists[seat].score(household(seen.rounds, seat)) <= own }
  }

  claim if seen.rounds.size == 5 { place == place_of(player, now.game()) }

  the_notebook_keeps_the_truth(now, is_playing_back)
  the_true_place_is_allowed(own, seen.notebook(), Deal(now.number), seen.rounds)
}

// So long as the notebook suspects each rival's real list, the range holds the true place.
pub proof fn the_true_place_is_allowed(
  points: Int,
  all_notes: [Notes],
  dealt: Deal,
  rounds: [Round],
) {
  require points == dealt.lists[player].score(household(rounds, player)) and all_notes.size == 5
  require every at, notes in all_notes {
    notes.animals == household(rounds, at + 1) and notes.suspects.has(dealt.lists[at + 1])
  }

  spec range = range_allowed(points, all_notes)
  claim range.best <= 1 + households_above(points, dealt, rounds) <= range.worst

  spec lists = dealt.lists[1..]
  no_place_is_left_out(lists, points, all_notes)
  prove range_list(0, all_notes.size) == [0, 1, 2, 3, 4]
  spec above = [0, 1, 2, 3, 4].count(at => lists[at].score(all_notes[at].animals) > points)
  prove above == households_above(points, dealt, rounds)
}

// No glamour or ranking that's tried moves the place, and nor does the bell until the playback
// ends.
pub proof fn the_place_waits_for_the_playback(now: Session, tried: Plan) {
  require now.is_planning()

  spec trying = Session { ..now, plan: tried }
  claim sight_of(trying, false).place_range() == sight_of(now, false).place_range()
  claim sight_of(after_bell(trying), true).place_range() == sight_of(now, false).place_range()

  history_stands(now, after_bell(trying), now.played.size)
}
