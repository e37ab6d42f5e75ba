import random
import ./deal { Deal, DealNumber }
import ./model { Model, Outcome, random_plan }
import ./needs { every_list }
import ./session { Plan }

type RoundsPlayed = Int where 0 <= it <= 5

fn played_with(dealt: Deal, plans: [Plan]) -> Game {
  var current = Game(dealt)
  for plan in plans { current.play(plan.grooming(), plan.ranking_in(current)) }
  current
}

// The model keeps only the fingers that were raised, so it can't mistake a secret for a sight.
fn watched(dealt: Deal, plans: [Plan]) -> List<Outcome> {
  var plain = Model(dealt)
  plans.map(plan => plain.play(plan))
}

test "another list and other cards to come change nothing, unless the pointing differed" (
  number: DealNumber,
  count: RoundsPlayed,
) {
  var rng = random.new(-number)
  plans = List.filled_by(count, _ => random_plan(edit rng))
  now = Session { number, played: plans, plan: random_plan(edit rng), is_reviewing: count == 5 }
  real = now.game()
  (seen, fingers) = (Sight(real, false), watched(real.deal, plans))
  notes = seen.notebook()[rng.below(5)]

  var other = copy real.deal
  for at in count + 1..5 { rng.shuffle(edit other.shows[at]) }
  for list in every_list {
    other.lists[notes.seat] = list
    is_alike = list.lacks([], other.rumors[notes.seat]) and watched(other, plans) == fingers
    expect notes.suspects.has(list) == is_alike
    if is_alike {
      twin = played_with(other, plans)
      expect Sight(twin, false) == seen and Stage(now, twin) == Stage(now, real)
    }
  }
}

test "while a round is played back, the player knows what they did before the bell" (
  number: DealNumber,
) {
  var now = Session { number }
  while now.is_planning() {
    before = Sight(now.game(), false)
    now.ring_bell()
    expect Sight(now.game(), true) == before and Sight(now.game(), false) != before
    now.is_reviewing = false
  }
}
