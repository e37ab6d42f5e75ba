// The player's place so far, as nearly as the notebook can tell.
import ./needs { Needs }
import ./notebook { Notes }

// The best and the worst place that the player could be in. First place is 1.
pub data PlaceRange { best: Int, worst: Int }

// What one rival is suspected of has no bearing on another. So the best place is with every rival
// on the list that scores them least, and the worst with every rival on the one that scores them
// most.
pub fn range_allowed(points: Int, all_notes: [Notes]) -> PlaceRange {
  PlaceRange {
    best: 1 + all_notes.count(notes => is_surely_above(points, notes)),
    worst: 1 + all_notes.count(notes => may_be_above(points, notes)),
  }
}

fn is_surely_above(points: Int, notes: Notes) -> Bool {
  notes.suspects.all(list => list.score(notes.animals) > points)
}

fn may_be_above(points: Int, notes: Notes) -> Bool {
  notes.suspects.any(list => list.score(notes.animals) > points)
}

// The player's place if each rival had the list that's at the same position as their notes.
internal spec fn place_with(lists: [Needs], points: Int, all_notes: [Notes]) -> Int {
  1 + range_list(0, all_notes.size).count(at => lists[at].score(all_notes[at].animals) > points)
}

// Whichever of the suspected lists the rivals have, the player's place is in the range.
internal proof fn no_place_is_left_out(lists: [Needs], points: Int, all_notes: [Notes]) {
  require all_notes.size == 5 and lists.size == 5
  require every at, notes in all_notes { notes.suspects.has(lists[at]) }

  spec range = range_allowed(points, all_notes)
  claim range.best <= place_with(lists, points, all_notes) <= range.worst
}

// The range is no wider than it has to be, since some suspected lists give each end of it.
pub proof fn both_ends_are_possible(points: Int, all_notes: [Notes]) {
  require all_notes.size == 5 and every notes in all_notes { not notes.suspects.is_empty() }

  spec kindest = all_notes.map(
    notes => notes.suspects.first_where(list => list.score(notes.animals) <= points)
      else notes.suspects[0]
  )
  spec harshest = all_notes.map(
    notes => notes.suspects.first_where(list => list.score(notes.animals) > points)
      else notes.suspects[0]
  )
  claim every at, notes in all_notes {
    notes.suspects.has(kindest[at]) and notes.suspects.has(harshest[at])
  }

  claim range_allowed(points, all_notes).best == place_with(kindest, points, all_notes)
  claim range_allowed(points, all_notes).worst == place_with(harshest, points, all_notes)
}
