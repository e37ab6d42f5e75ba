// What a careful player could work out about a rival. Nothing here is given a secret list.
import ./animals { Animal, Talent }
import ./deal { Deal }
import ./game { Game, is_as_ranked }
import ./grooming { opening }
import ./level { Level }
import ./needs { Line, Needs, every_list, no_list_is_missed }
import ./places { households_above }
import ./pointing { Pointing }
import ./ranking { Ranking }
import ./rivals { Show, as_dealt, bait, rank_by_need, without_glamour_of }
import ./round { Round, household }
import ./seats { Seat, player, seat_count }
import ./wariness { is_wary, rank_as_seen, seen_by }

// The suspects are the lists that would explain everything that this rival has done.
pub data Notes { seat: Seat, animals: List<Animal>, is_wary: Bool, suspects: List<Needs> }

pub fn Notes.new(seat: Seat, rumor: Talent, level: Level, rounds: [Round]) -> Notes {
  claim result.seat == seat and result.animals == household(rounds, seat)
  claim result.is_wary == is_wary(seat, level, rounds)
  claim every list: Needs {
    result.suspects.has(list)
      == (every_list.has(list) and fits(list, seat, rumor, level, rounds, rounds.size))
  }

  var suspects = every_list.filter(list => Line.all.any(line => list.talent(line) == rumor))
  for at, round in rounds {
    invariant every list: Needs {
      suspects.has(list) == (every_list.has(list) and fits(list, seat, rumor, level, rounds, at))
    }

    animals_then = household(rounds[..at], seat)
    seeming = seen_by(seat, is_wary(seat, level, rounds[..at]), round.show)
    suspects.retain(list => explains(rank_by_need(seat, list, animals_then, seeming), seat, round))
  }

  Notes { seat, animals: household(rounds, seat), is_wary: is_wary(seat, level, rounds), suspects }
}

// The list has the rumored talent, and explains this many of the rounds.
spec fn fits(
  list: Needs,
  seat: Seat,
  rumor: Talent,
  level: Level,
  rounds: [Round],
  count: Int,
) -> Bool {
  (rumor == list.first or rumor == list.second or rumor == list.third) and every at in 0..count {
    explains(rank_as_seen(seat, list, level, rounds[..at], rounds[at].show), seat, rounds[at])
  }
}

// Keeps the lists that would have groomed just as this rival did, in the round that followed
// `earlier`. The glamour shows a talent, and not which of the owners who let it slip was meant.
pub fn Notes.learn_from_grooming(
  edit self,
  rumors: [Talent; seat_count],
  earlier: [Round],
  show: Show,
) {
  claim self == Notes { ..old self, suspects: @suspects }
  claim every list: Needs {
    @suspects.has(list)
      == ((old @suspects).has(list) and explains_grooming(list, @seat, rumors, earlier, show))
  }

  seat = @seat
  @suspects.retain(list => explains_grooming(list, seat, rumors, earlier, show))
}

pub fn explains_grooming(
  list: Needs,
  rival: Seat,
  rumors: [Talent; seat_count],
  earlier: [Round],
  show: Show,
) -> Bool {
  own = show[rival]
  bait(rival, list, household(earlier, rival), rumors, as_dealt(show))
    == if own.is_groomed_by(rival) { own.glamour?.talent } else { none }
}

// So long as the rumor is true, the pointing never rules out a rival's real list.
pub proof fn the_truth_stays_a_suspect(played: Game, count: Size, rival: Seat, rumor: Talent) {
  require rival != player and played.deal.lists[rival].lacks([], rumor)
  require count <= played.rounds.size
  claim Notes(rival, rumor, played.level, played.rounds[..count]).suspects
    .has(played.deal.lists[rival])

  (list, seen) = (played.deal.lists[rival], played.rounds[..count])
  no_list_is_missed(list)
  prove every at in 0..count {
    explains(rank_as_seen(rival, list, played.level, seen[..at], seen[at].show), rival, seen[at])
  } by {
    a_rival_points_by_their_list(played.deal, played.level, seen[..at], seen[at], rival)
  }
}

// Nor does their grooming, whatever the player has added to the cards since.
pub proof fn a_rival_grooms_by_their_list(dealt: Deal, earlier: [Round], show: Show, rival: Seat) {
  require rival == earlier.size + 1
  require without_glamour_of(player, show) == opening(dealt, :master, earlier)
  claim explains_grooming(dealt.lists[rival], rival, dealt.rumors, earlier, show)

  prove as_dealt(show) == dealt.shows[earlier.size]
}

proof fn a_rival_points_by_their_list(
  dealt: Deal,
  level: Level,
  earlier: [Round],
  round: Round,
  rival: Seat,
) {
  require rival != player and is_as_ranked(dealt, level, earlier, round)
  claim explains(rank_as_seen(rival, dealt.lists[rival], level, earlier, round.show), rival, round)
}

spec fn is_best_present(ranking: Ranking, hands: Pointing, animal: Seat) -> Bool {
  hands.is_present[animal] and every other: Seat {
    not (hands.is_present[other] and ranking.prefers(other, animal))
  }
}

fn explains(ranking: Ranking, seat: Seat, round: Round) -> Bool {
  claim result == every hands in round.swap.pointings {
    if hands.is_present[seat] { is_best_present(ranking, hands, hands.targets[seat]) }
  }

  round.swap.pointings.all(
    hands => not hands.is_present[seat] or hands.targets[seat] == ranking.favorite(hands.is_present)
  )
}

// Returns the chance, as a percentage, that the rival still lacks this talent.
pub fn Notes.chance_of_lacking(self, talent: Talent) -> Int {
  percent(@suspects.count(list => list.lacks(@animals, talent)), @suspects.size)
}

// The best and the worst place that the player could be in. First place is 1.
pub data Places { best: Int, worst: Int }

// What one rival is suspected of has no bearing on another. So the best place is with every rival
// on the list that scores them least, and the worst with every rival on the one that scores them
// most.
pub fn places_allowed(points: Int, all_notes: [Notes]) -> Places {
  Places {
    best: 1 + all_notes.count(notes => notes.is_surely_above(points)),
    worst: 1 + all_notes.count(notes => notes.may_be_above(points)),
  }
}

fn Notes.is_surely_above(self, points: Int) -> Bool {
  @suspects.all(list => list.score(@animals) > points)
}

fn Notes.may_be_above(self, points: Int) -> Bool {
  @suspects.any(list => list.score(@animals) > points)
}

// The player's place if each rival had the list that's at the same position as their notes.
spec fn place_with(lists: [Needs], points: Int, all_notes: [Notes]) -> Int {
  1 + range_list(0, all_notes.size).count(at => lists[at].score(all_notes[at].animals) > points)
}

// Whichever of the suspected lists the rivals have, the player's place is in the range.
proof fn no_place_is_left_out(lists: [Needs], points: Int, all_notes: [Notes]) {
  require all_notes.size == 5 and lists.size == 5
  require every at, notes in all_notes { notes.suspects.has(lists[at]) }

  spec places = places_allowed(points, all_notes)
  claim places.best <= place_with(lists, points, all_notes) <= places.worst
}

// The range is no wider than it has to be, since some suspected lists give each end of it.
pub proof fn both_ends_are_possible(points: Int, all_notes: [Notes]) {
  require all_notes.size == 5 and every notes in all_notes { not notes.suspects.is_empty() }

  spec kindest = all_notes.map(
    notes => notes.suspects.first_where(list => list.score(notes.animals) <= points)
      else notes.suspects[0]
  )
  spec harshest = all_notes.map(
    notes => notes.suspects.first_where(list => list.score(notes.animals) > points)
      else notes.suspects[0]
  )
  claim every at, notes in all_notes {
    notes.suspects.has(kindest[at]) and notes.suspects.has(harshest[at])
  }

  claim places_allowed(points, all_notes).best == place_with(kindest, points, all_notes)
  claim places_allowed(points, all_notes).worst == place_with(harshest, points, all_notes)
}

// So long as the notebook suspects each rival's real list, the range holds the true place.
pub proof fn the_true_place_is_allowed(
  points: Int,
  all_notes: [Notes],
  dealt: Deal,
  rounds: [Round],
) {
  require points == dealt.lists[player].score(household(rounds, player)) and all_notes.size == 5
  require every at, notes in all_notes {
    notes.animals == household(rounds, at + 1) and notes.suspects.has(dealt.lists[at + 1])
  }

  spec places = places_allowed(points, all_notes)
  claim places.best <= 1 + households_above(points, dealt, rounds) <= places.worst

  spec lists = dealt.lists[1..]
  no_place_is_left_out(lists, points, all_notes)
  prove range_list(0, all_notes.size) == [0, 1, 2, 3, 4]
  spec above = [0, 1, 2, 3, 4].count(at => lists[at].score(all_notes[at].animals) > points)
  prove above == households_above(points, dealt, rounds)
}

// Rounds to the nearest, except that 0 and 100 are kept for "none" and "all".
pub fn percent(part: Size, whole: Size) -> Int {
  require part <= whole and whole > 0
  claim (result == 0) == (part == 0) and (result == 100) == (part == whole)

  if part == 0 { return 0 }
  if part == whole { return 100 }
  ((100 * part + whole / 2) / whole).clamp(1, 99)
}
