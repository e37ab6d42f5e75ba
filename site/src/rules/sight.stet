// What the player may know of a game. The page is given this, and not the game itself.
import ./animals { Animal, Talent }
import ./forecast { hunches_from, odds, outlooks_from }
import ./game { Game }
import ./grooming { Grooming, allowed, can_groom, glamours_left, groom, groomer }
import ./level { Level }
import ./needs { Needs }
import ./notebook { Notes, explains_grooming }
import ./place_range { Places, places_allowed }
import ./ranking { Ranking }
import ./rivals { Show, without_glamour_of }
import ./round { Round, household }
import ./seats { Seat, player, rival_seats, seat_count }
import ./session { Session, history_stands }
import ./wariness { is_wary }

pub data Sight {
  level: Level,
  list: Needs,
  rumors: [Talent; seat_count],
  rounds: List<Round>,
  // The cards of the round that's being planned or played back, with any rival's glamour.
  opening: Show?,
}

// A round is left out until its playback has ended.
pub fn Sight.new(now: Session, current: Game, is_playing_back: Bool) -> Sight {
  require current.rounds.size == now.played.size and (now.is_reviewing or not is_playing_back)
  claim result.level == current.level
  claim result.list == current.deal.lists[player] and result.rumors == current.deal.rumors
  claim result.rounds.is_prefix_of(current.rounds)
  claim current.rounds.size - result.rounds.size == (if is_playing_back { 1 } else { 0 })
  claim (result.opening is not none) == (now.is_planning() or is_playing_back)

  seen_count = current.rounds.size - (if is_playing_back { 1 } else { 0 })
  Sight {
    level: current.level,
    list: current.deal.lists[player],
    rumors: current.deal.rumors,
    rounds: current.rounds[..seen_count],
    opening: if is_playing_back {
      without_glamour_of(player, current.rounds[seen_count].show)
    } else if now.is_planning() {
      current.opening()
    } else {
      none
    },
  }
}

pub fn Sight.housed(self) -> List<Animal> { household(@rounds, player) }

// The player's own rumor matters only where the rivals groom.
pub fn Sight.own_rumor(self) -> Talent? {
  if @level == :master { @rumors[player] } else { none }
}

pub fn Sight.glamours_left(self) -> Int? { glamours_left(@level, @rounds) }

pub fn Sight.groomer(self) -> Seat? { groomer(@level, @rounds) }

pub fn Sight.can_groom(self, animal: Animal) -> Bool { can_groom(animal, @level, @rounds) }

// Returns the rivals who were wary once this many rounds had been played.
pub fn Sight.wary_after(self, count: Size) -> List<Seat> {
  require count <= @rounds.size

  rival_seats.filter(seat => is_wary(seat, @level, @rounds[..count]))
}

pub fn Sight.wary(self) -> List<Seat> { @wary_after(@rounds.size) }

pub fn Sight.notebook(self) -> List<Notes> {
  claim result.size == rival_seats.size
  claim every at, seat in rival_seats { result[at] == @notes_on(seat) }

  rival_seats.map(seat => @notes_on(seat))
}

// The player has no place until a swap has been played back.
pub fn Sight.places(self) -> Places? {
  claim result is none or result == places_allowed(@list.score(@housed()), @notebook())

  if @rounds.is_empty() { return none }
  places_allowed(@list.score(@housed()), @notebook())
}

internal fn Sight.notes_on(self, rival: Seat) -> Notes {
  require rival != player

  // A rival's turn to groom counts as soon as that round's cards have been shown.
  spec pointed = Notes(rival, @rumors[rival], @level, @rounds)
  claim result == Notes { ..pointed, suspects: result.suspects }
  claim every list: Needs {
    result.suspects.has(list)
      == (pointed.suspects.has(list)
        and if @level == :master and @show_in(rival - 1) is some(show) {
          explains_grooming(list, rival, @rumors, @rounds[..rival - 1], show)
        })
  }

  var notes = Notes(rival, @rumors[rival], @level, @rounds)
  turn = rival - 1
  if @level == :master and @show_in(turn) is some(show) {
    notes.learn_from_grooming(@rumors, @rounds[..turn], show)
  }

  notes
}

// Returns a round's cards, if the player has been shown them. The first round is 0.
internal fn Sight.show_in(self, at: Size) -> Show? {
  claim if at < @rounds.size { result == @rounds[at].show }
  claim if at == @rounds.size { result == @opening }
  claim if at > @rounds.size { result is none }

  if at == @rounds.size { @opening } else { @rounds.get(at)?.show }
}

// If the player groomed in the last round, returns their odds of each animal had they not, by what
// the notebook knows now.
pub fn Sight.odds_without_glamour(self) -> List<Int>? {
  last = try @rounds.last()
  if not last.has_players_glamour() { return none }

  earlier = @rounds[..@rounds.size - 1]
  all_notes = @notebook().map(notes => Notes {
    ..notes,
    animals: household(earlier, notes.seat),
    is_wary: is_wary(notes.seat, @level, earlier),
  })

  odds(outlooks_from(all_notes, without_glamour_of(player, last.show)), last.ranking)
}

// Only the end has the whole game, with every list.
pub type Stage = planning(Show, Grooming?, Ranking) | reviewing(Round) | finished(Game)

pub fn Stage.new(now: Session, current: Game) -> Stage {
  require current.rounds.size == now.played.size
  claim (result is :finished(_)) == (current.is_over() and not now.is_reviewing)

  if now.is_planning() {
    show = current.opening()
    :planning(
      show,
      allowed(now.plan.grooming(), current.level, current.rounds, show),
      now.plan.ranking_in(current),
    )
  } else if now.is_reviewing {
    :reviewing(current.rounds[current.rounds.size - 1])
  } else {
    :finished(current)
  }
}

pub fn stage_of(now: Session) -> Stage { Stage(now, now.game()) }

pub fn sight_of(now: Session, is_playing_back: Bool) -> Sight {
  Sight(now, now.game(), is_playing_back and now.is_reviewing)
}

// Every bell leads to a review of the cards, the glamour and the ranking that were on show.
pub proof fn the_bell_plays_what_was_shown(now: Session) {
  claim (stage_of(now) is :planning(_, _, _)) == (now.played.size < 5 and not now.is_reviewing)
  claim if stage_of(now) is :planning(show, grooming, wishes) {
    stage_of(after_bell(now)) is :reviewing(round)
      and round.show == groom(show, grooming)
      and round.ranking == wishes
      and not wishes.prefers(player, round.swap.taken[player])
  }

  history_stands(now, after_bell(now), now.played.size)
}

internal spec fn after_bell(now: Session) -> Session {
  var next = now
  next.ring_bell()
  next
}

// The rivals' lists may differ, and so may any cards and grooming that haven't been shown.
spec fn look_alike(now: Session, a: Game, b: Game) -> Bool {
  a.level == b.level
    and a.deal.lists[player] == b.deal.lists[player]
    and a.deal.rumors == b.deal.rumors
    and a.rounds == b.rounds
    and if now.is_planning() { a.opening() == b.opening() }
}

// Two games that have looked alike so far give the same stage, notebook, place, hunches and odds.
pub proof fn secrets_are_kept(now: Session, a: Game, b: Game, is_playing_back: Bool) {
  require a.rounds.size == now.played.size and look_alike(now, a, b)
  require now.is_reviewing or not is_playing_back
  claim Stage(now, a) is :finished(_) or Stage(now, a) == Stage(now, b)
  claim Sight(now, a, is_playing_back) == Sight(now, b, is_playing_back)
  claim Sight(now, a, is_playing_back).notebook() == Sight(now, b, is_playing_back).notebook()
  claim Sight(now, a, is_playing_back).places() == Sight(now, b, is_playing_back).places()
  claim Sight(now, a, false).odds_without_glamour() == Sight(now, b, false).odds_without_glamour()
  claim if Stage(now, a) is :planning(show_a, grooming_a, wishes_a)
      and Stage(now, b) is :planning(show_b, grooming_b, wishes_b) {
    from_a = outlooks_from(Sight(now, a, false).notebook(), groom(show_a, grooming_a))
    from_b = outlooks_from(Sight(now, b, false).notebook(), groom(show_b, grooming_b))
    hunches_from(from_a) == hunches_from(from_b)
      and odds(from_a, wishes_a) == odds(from_b, wishes_b)
  }
}
