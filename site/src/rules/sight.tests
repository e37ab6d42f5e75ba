import random
import ./deal { Deal, DealNumber }
import ./model { Model, Outcome, random_plan }
import ./needs { every_list }
import ./notebook { percent }
import ./session { Plan }

type RoundsPlayed = Int where 0 <= it <= 5

fn played_with(dealt: Deal, plans: [Plan]) -> Game {
  var current = Game(dealt, :novice)
  for plan in plans { current.play(plan.grooming(), plan.ranking_in(current)) }
  current
}

// The model keeps only the fingers that were raised, so it can't mistake a secret for a sight.
fn watched(dealt: Deal, plans: [Plan]) -> List<Outcome> {
  var plain = Model(dealt, :novice)
  plans.map(plan => plain.play(plan))
}

test "another list and other cards to come change nothing, unless the pointing differed" (
  number: DealNumber,
  count: RoundsPlayed,
) {
  var rng = random.new(-number)
  plans = List.filled_by(count, _ => random_plan(edit rng))
  now = Session { number, played: plans, plan: random_plan(edit rng), is_reviewing: count == 5 }
  real = now.game()
  (seen, fingers) = (Sight(real, false), watched(real.deal, plans))
  notes = seen.notebook()[rng.below(5)]

  var other = copy real.deal
  for at in count + 1..5 { rng.shuffle(edit other.shows[at]) }
  for list in every_list {
    other.lists[notes.seat] = list
    is_alike = list.lacks([], other.rumors[notes.seat]) and watched(other, plans) == fingers
    expect notes.suspects.has(list) == is_alike
    if is_alike {
      twin = played_with(other, plans)
      expect Sight(twin, false) == seen and Stage(now, twin) == Stage(now, real)
    }
  }
}

test "while a round is played back, the player knows what they did before the bell" (
  number: DealNumber,
) {
  var now = Session { number }
  while now.is_planning() {
    before = Sight(now.game(), false)
    now.ring_bell()
    expect Sight(now.game(), true) == before and Sight(now.game(), false) != before
    now.is_reviewing = false
  }
}

test "the odds without a glamour allow for what would really have happened" (
  number: DealNumber,
  level: Level,
) {
  var now = Session { number, level }, plain = Model(Deal(number), level), rng = random.new(-number)
  for _ in 0..5 {
    plan = random_plan(edit rng)
    var ungroomed = copy plain
    prize = ungroomed.play(Plan { ranking: plan.ranking }).taken[0]
    _ = plain.play(plan)
    now = Session { number, level, played: now.played + [plan], is_reviewing: true }
    expect sight_of(now, false).odds_without_glamour().map(chances => chances[prize] > 0)
      == if plain.spent > ungroomed.spent { some(true) } else { none }
  }
}

test "the odds without a glamour are those of replaying the round with every suspected list" {
  number: DealNumber = each(1..=20)
  var rng = random.new(-number), before = Model(Deal(number), :novice)
  plans = List.filled_by(3, _ => Plan { ..random_plan(edit rng), glamour: :fire })
  for plan in plans[..2] { _ = before.play(plan) }
  seen = sight_of(Session { number, played: plans }, false)

  var twins: List<Model> = [before]
  for notes in seen.notebook() {
    twins = twins.flat_map(other => notes.suspects.map(list => {
      var twin = copy other
      twin.dealt.lists[notes.seat] = list
      twin
    }))
  }

  var wins = [0; 6]
  for edit twin in twins {
    wins[twin.play(Plan { ranking: plans[2].ranking }).taken[0]] += 1
  }

  expect seen.odds_without_glamour() == wins.map(count => percent(count, twins.size))
}
