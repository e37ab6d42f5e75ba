// What the player may know of a game. The page is given this, and not the game itself.
import ./animals { Animal, Talent }
import ./forecast { odds, outlooks_from }
import ./game { Game }
import ./grooming { can_groom, glamours_left, groomer }
import ./level { Level }
import ./needs { Needs }
import ./notebook { Notes, explains_grooming }
import ./place_range { PlaceRange, range_allowed }
import ./round { Round, household }
import ./seats { Seat, player, rival_seats, seat_count }
import ./session { Session }
import ./show { Show, without_glamour_of }
import ./wariness { is_wary }

pub data Sight {
  level: Level,
  list: Needs,
  rumors: [Talent; seat_count],
  rounds: List<Round>,
  // The cards of the round that's being planned or played back, with any rival's glamour.
  opening: Show?,
}

// A round is left out until its playback has ended.
pub fn Sight.new(now: Session, current: Game, is_playing_back: Bool) -> Sight {
  require current.rounds.size == now.played.size and (now.is_reviewing or not is_playing_back)
  claim result.level == current.level
  claim result.list == current.deal.lists[player] and result.rumors == current.deal.rumors
  claim result.rounds.is_prefix_of(current.rounds)
  claim current.rounds.size - result.rounds.size == (if is_playing_back { 1 } else { 0 })
  claim (result.opening is not none) == (now.is_planning() or is_playing_back)

  seen_count = current.rounds.size - (if is_playing_back { 1 } else { 0 })
  Sight {
    level: current.level,
    list: current.deal.lists[player],
    rumors: current.deal.rumors,
    rounds: current.rounds[..seen_count],
    opening: if is_playing_back {
      without_glamour_of(player, current.rounds[seen_count].show)
    } else if now.is_planning() {
      current.opening()
    } else {
      none
    },
  }
}

// Returns what the player knew as they planned the round with this index.
pub fn Sight.before_round(self, at: Size) -> Sight {
  require at <= @rounds.size

  Sight {
    ..self,
    rounds: @rounds[..at],
    opening: @show_in(at).map(show => without_glamour_of(player, show)),
  }
}

pub fn Sight.housed(self) -> List<Animal> { household(@rounds, player) }

// The player's own rumor matters only where the rivals groom.
pub fn Sight.own_rumor(self) -> Talent? {
  if @level == :master { @rumors[player] } else { none }
}

pub fn Sight.glamours_left(self) -> Int? { glamours_left(@level, @rounds) }

pub fn Sight.groomer(self) -> Seat? { groomer(@level, @rounds) }

pub fn Sight.can_groom(self, animal: Animal) -> Bool { can_groom(animal, @level, @rounds) }

pub fn Sight.wary(self) -> List<Seat> { rival_seats.filter(seat => is_wary(seat, @level, @rounds)) }

pub fn Sight.notebook(self) -> List<Notes> {
  claim result.size == rival_seats.size
  claim every at, seat in rival_seats { result[at] == @notes_on(seat) }

  rival_seats.map(seat => @notes_on(seat))
}

// The player has no place until a swap has been played back.
pub fn Sight.place_range(self) -> PlaceRange? {
  claim result is none or result == range_allowed(@list.score(@housed()), @notebook())

  if @rounds.is_empty() { return none }
  range_allowed(@list.score(@housed()), @notebook())
}

internal fn Sight.notes_on(self, rival: Seat) -> Notes {
  require rival != player

  // A rival's turn to groom counts as soon as that round's cards have been shown.
  spec pointed = Notes(rival, @rumors[rival], @level, @rounds)
  claim result == Notes { ..pointed, suspects: result.suspects }
  claim every list: Needs {
    result.suspects.has(list)
      == (pointed.suspects.has(list)
        and if @level == :master and @show_in(rival - 1) is some(show) {
          explains_grooming(list, rival, @rumors, @rounds[..rival - 1], show)
        })
  }

  var notes = Notes(rival, @rumors[rival], @level, @rounds)
  if @turn_to_groom(rival) is some(turn) and @show_in(turn) is some(show) {
    notes.learn_from_grooming(@rumors, @rounds[..turn], show)
  }

  notes
}

// Returns the index of the round in which this rival may groom, unless that's after the next one.
fn Sight.turn_to_groom(self, rival: Seat) -> Size? {
  claim result
    == if @level == :master and 1 <= rival <= @rounds.size + 1 { some(rival - 1) } else { none }

  for at in 0..=@rounds.size {
    if groomer(@level, @rounds[..at]) == rival { return at }
  }

  none
}

// Returns the cards of the round with this index, if the player has been shown them.
internal fn Sight.show_in(self, at: Size) -> Show? {
  claim if at < @rounds.size { result == @rounds[at].show }
  claim if at == @rounds.size { result == @opening }
  claim if at > @rounds.size { result is none }

  if at == @rounds.size { @opening } else { @rounds.get(at)?.show }
}

// If the player groomed in the last round, returns their odds of each animal had they not, by what
// the notebook knows now.
pub fn Sight.odds_without_glamour(self) -> List<Int>? {
  last = try @rounds.last()
  if not last.has_players_glamour() { return none }

  earlier = @rounds[..@rounds.size - 1]
  all_notes = @notebook().map(notes => Notes {
    ..notes,
    animals: household(earlier, notes.seat),
    is_wary: is_wary(notes.seat, @level, earlier),
  })

  odds(outlooks_from(all_notes, without_glamour_of(player, last.show)), last.ranking)
}

pub fn sight_of(now: Session, is_playing_back: Bool) -> Sight {
  Sight(now, now.game(), is_playing_back and now.is_reviewing)
}
