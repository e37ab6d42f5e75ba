import ./helpers { animal, named }

const needs = Needs { first: :fire, second: :tide, third: :moon }

expect Set.of(every_list).size == 120

test "each line pays its own rate, and other talents pay nothing" {
  expect needs.score([]) == 0
  expect needs.score(named(["Kettle"])) == 2 * 3 + 2
  expect needs.score(named(["Pearl"])) == 2 + 2
  expect needs.score(named(["Reed"])) == 0
}

test "a full line is sealed once, and spare stars are wasted" {
  expect needs.score(named(["Omen"])) == 2
  expect needs.score(named(["Omen", "Sorrel"])) == 3 + 3
  expect needs.score(named(["Omen", "Sorrel", "Vesper"])) == 3 + 3
}

test "an animal's gain depends on what the household still lacks" {
  expect needs.gain([], animal("Vesper")) == 2
  expect needs.gain(named(["Omen"]), animal("Vesper")) == 1 + 3
  expect needs.gain(named(["Omen", "Sorrel"]), animal("Vesper")) == 0
  expect needs.lacks(named(["Omen"]), :moon)
  expect not needs.lacks(named(["Omen", "Sorrel"]), :moon)
  expect not needs.lacks([], :song)
}
