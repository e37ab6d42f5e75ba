import ./animals { Glamour }
import ./helpers { animal, named }

const list = Needs { first: :fire, second: :tide, third: :moon }

fn sample_show() -> Show {
  [
    animal("Reed"), animal("Omen"), animal("Puddle"), animal("Echo"), animal("Pepper"),
    animal("Flint"),
  ]
}

test "animals are ranked by their points" {
  expect rank_by_need(1, list, [], sample_show()).order == [4, 2, 5, 1, 3, 0]
}

test "a rival stops wanting a talent once its line is sealed" {
  fiery = named(["Cinder", "Bellows", "Tango"])
  expect rank_by_need(1, list, fiery, sample_show()).order == [2, 1, 3, 4, 5, 0]
}

test "a tie goes clockwise, with one's own animal last" {
  expect rank_by_need(3, list, [], sample_show()).order == [4, 2, 5, 1, 0, 3]
}

test "grooming can tempt a rival away from their favorite" {
  var show = sample_show()
  show[2] = show[2].groomed(Glamour { talent: :fire, maker: 0 })
  expect rank_by_need(1, list, [], show).order == [2, 4, 5, 1, 3, 0]
}

test "a rival's bait is the rumor of their favorite's owner, unless that's themselves" {
  rumors: [Talent; 6] = [:fire, :tide, :herb, :moon, :storm, :song]
  expect bait(1, list, [], rumors, sample_show()) == :storm
  expect bait(4, list, [], rumors, sample_show()) is none

  // Once Fire is sealed, the favorite is Puddle.
  fiery = named(["Cinder", "Bellows", "Tango"])
  expect bait(1, list, fiery, rumors, sample_show()) == :herb
}
