import random
import ./helpers { wishing }
import ./seats { all_seats }

// Each list gives a seat's first choices.
fn swap_for(wishes: [List<Seat>; seat_count]) -> Swap {
  resolve(per_seat(seat => wishing(wishes[seat])))
}

fn shuffled(edit rng: random.Rng) -> Ranking {
  Ranking { order: rng.sample(all_seats, seat_count) }
}

// The textbook's way, which follows fingers from one apprentice and settles one ring at a time.
fn one_ring_at_a_time(rankings: Rankings) -> List<Seat> {
  var waiting = copy all_seats, taken = copy all_seats
  while waiting.first() is some(start) {
    var path = List<Seat>(), seat = start
    while not path.has(seat) {
      path.push(seat)
      taken[seat] = rankings[seat].order.filter(animal => waiting.has(animal))[0]
      seat = taken[seat]
    }

    ring = path[(path.find(seat) else panic("the path has closed"))..]
    waiting.retain(other => not ring.has(other))
  }

  taken
}

test "a ring trades and leaves, and those who pointed into it point again" {
  swap = swap_for([[1, 5], [2], [3], [1], [0, 4], [2, 0]])
  expect swap.pointings.map(hands => hands.rings()) == [[[1, 2, 3]], [[0, 5]], [[4]]]
  expect swap.taken == [5, 2, 3, 1, 4, 0]
}

test "several rings close at once" {
  swap = swap_for([[3], [5], [2], [0], [1], [4]])
  expect swap.pointings.map(hands => hands.rings()) == [[[0, 3], [1, 5, 4], [2]]]
}

test "all six can make one ring" {
  swap = swap_for([[5], [0], [1], [2], [3], [4]])
  expect swap.pointings.map(hands => hands.rings()) == [[[0, 5, 4, 3, 2, 1]]]
}

test "when everyone ranks alike, they leave one by one with their own animals" {
  swap = swap_for([[], [], [], [], [], []])
  expect swap.pointings.size == 6
  expect swap.taken == [0, 1, 2, 3, 4, 5]
}

test "settling all rings at once agrees with settling one at a time" (seed: u32) {
  var rng = random.new(seed)
  rankings: Rankings = per_seat(_ => shuffled(edit rng))
  expect resolve(rankings).taken[..] == one_ring_at_a_time(rankings)[..]
}

test "just those who weren't in a ring point again" (seed: u32) {
  var rng = random.new(seed), waiting = copy all_seats
  for hands in resolve(per_seat(_ => shuffled(edit rng))).pointings {
    expect all_seats.filter(seat => hands.is_present[seat]) == waiting
    for ring in hands.rings() { waiting.retain(seat => not ring.has(seat)) }
  }

  expect waiting.is_empty()
}

test "a false ranking never wins a better animal that round" (seed: u32, liar: Seat) {
  var rng = random.new(seed)
  honest: Rankings = per_seat(_ => shuffled(edit rng))
  var told = copy honest
  told[liar] = shuffled(edit rng)
  expect not honest[liar].prefers(resolve(told).taken[liar], resolve(honest).taken[liar])
}

test "a swap doesn't record the later wishes of someone who has left" {
  one = swap_for([[0], [1, 4], [2], [3], [0, 5], [0, 4]])
  other = swap_for([[0], [1, 5], [2], [3], [0, 5], [0, 4]])
  expect one.pointings.size == 2 and one == other
}
