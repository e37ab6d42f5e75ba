import random
import ./deal { Deal, DealNumber }
import ./forecast { hunches_from }
import ./grooming { groom }
import ./model { Model, Outcome, random_plan }
import ./needs { every_list }
import ./percent { percent }
import ./places { place_of }
import ./session { Plan }
import ./stage { Stage, stage_of }

type RoundsPlayed = Int where 0 <= it <= 5

fn played_with(dealt: Deal, now: Session) -> Game {
  var current = Game(dealt, now.level)
  for plan in now.played { current.play(plan.grooming(), plan.ranking_in(current)) }
  current
}

// The model keeps only the cards that were shown and the fingers that were raised, so it can't
// mistake a secret for a sight.
fn watched(dealt: Deal, now: Session) -> (List<Outcome>, List<Animal>) {
  var plain = Model(dealt, now.level)
  outcomes = now.played.map(plan => plain.play(plan))
  (outcomes, if now.is_reviewing { [] } else { plain.groomed(Plan {}) })
}

test "another list and other cards to come change nothing, unless what was seen differed" (
  number: DealNumber,
  level: Level,
  count: RoundsPlayed,
  is_lingering: Bool,
) {
  var rng = random.new(-number)
  plans = List.filled_by(count, _ => random_plan(edit rng))
  is_reviewing = count == 5 or (count > 0 and is_lingering)
  now = Session { number, level, played: plans, plan: random_plan(edit rng), is_reviewing }
  real = now.game()
  (seen, fingers) = (Sight(now, real, false), watched(real.deal, now))
  notes = seen.notebook()[rng.below(5)]

  var other = copy real.deal
  for at in count + (if is_reviewing { 0 } else { 1 })..5 { rng.shuffle(edit other.shows[at]) }
  for list in every_list {
    other.lists[notes.seat] = list
    is_alike = list.lacks([], other.rumors[notes.seat]) and watched(other, now) == fingers
    expect notes.suspects.has(list) == is_alike
    if is_alike {
      twin = played_with(other, now)
      expect Sight(now, twin, false) == seen and Stage(now, twin) == Stage(now, real)
      expect Sight(now, twin, false).place_range() == seen.place_range()
    }
  }
}

test "while a round is played back, the player knows what they did before the bell" (
  number: DealNumber,
  level: Level,
) {
  var now = Session { number, level }, rng = random.new(-number)
  while now.is_planning() {
    now.plan = random_plan(edit rng)
    before = sight_of(now, false)
    now.ring_bell()
    expect sight_of(now, true) == before and sight_of(now, false) != before
    now.is_reviewing = false
  }
}

test "looking back to a round gives just what the player knew as they planned it" (
  number: DealNumber,
  level: Level,
) {
  var now = Session { number, level }, known = List<Sight>(), rng = random.new(-number)
  while now.is_planning() {
    now.plan = random_plan(edit rng)
    known.push(sight_of(now, false))
    now.ring_bell()
    for seen in [sight_of(now, true), sight_of(now, false)] {
      for at, then in known { expect seen.before_round(at) == then }
    }

    now.is_reviewing = false
  }
}

fn expect_places(now: Session, plain: Model) {
  seen = sight_of(now, false)
  (best, worst) = plain.places(seen.notebook())
  expect seen.place_range()
    == if now.played.is_empty() { none } else { some(PlaceRange { best, worst }) }
  expect best <= plain.place(player) <= worst
}

test "the range of places is the model's after every swap, whatever is then planned" (
  number: DealNumber,
  level: Level,
) {
  var now = Session { number, level }, plain = Model(Deal(number), level), rng = random.new(-number)
  while now.is_planning() {
    now.plan = random_plan(edit rng)
    expect_places(now, plain)
    _ = plain.play(now.plan)
    now.ring_bell()
    expect_places(now, plain)
    now.is_reviewing = false
  }

  expect place_of(player, now.game()) == plain.place(player)
}

// With every list known, the notebook has no doubt left, so it has to foresee the round itself.
test "hunches and odds allow for both glamours and for who is wary" (
  number: DealNumber,
  level: Level,
) {
  var now = Session { number, level }, plain = Model(Deal(number), level), rng = random.new(-number)
  for _ in 0..5 {
    now.plan = random_plan(edit rng)
    outcome = plain.play(now.plan)
    :planning(show, grooming, wishes) = stage_of(now) else panic("there's a round to plan")
    known = sight_of(now, false)
      .notebook()
      .map(notes => Notes { ..notes, suspects: [plain.dealt.lists[notes.seat]] })
    outlooks = outlooks_from(known, groom(show, grooming))
    expect hunches_from(outlooks).map(hunch => hunch.target)
      == outcome.turns[0][1..].map(finger => finger.to)
    expect odds(outlooks, wishes)[outcome.taken[0]] == 100
    now = Session { number, level, played: now.played + [now.plan] }
  }
}

test "the odds without a glamour allow for what would really have happened" (
  number: DealNumber,
  level: Level,
) {
  var now = Session { number, level }, plain = Model(Deal(number), level), rng = random.new(-number)
  for _ in 0..5 {
    plan = random_plan(edit rng)
    var ungroomed = copy plain
    prize = ungroomed.play(Plan { ranking: plan.ranking }).taken[0]
    _ = plain.play(plan)
    now = Session { number, level, played: now.played + [plan], is_reviewing: true }
    expect sight_of(now, false).odds_without_glamour().map(chances => chances[prize] > 0)
      == if plain.spent > ungroomed.spent { some(true) } else { none }
  }
}

test "the odds without a glamour are those of replaying the round with every suspected list" {
  number: DealNumber = each(1..=20)
  level = each(Level.novice, :master)
  var rng = random.new(-number), before = Model(Deal(number), level)
  var plans = List.filled_by(3, _ => Plan { ..random_plan(edit rng), glamour: :fire })

  // It's Kofi's turn to groom, so his animal may not be free.
  if level == :master and plans[2].brushed == 3 { plans[2].brushed = 0 }
  for plan in plans[..2] { _ = before.play(plan) }
  seen = sight_of(Session { number, level, played: plans, is_reviewing: true }, false)

  var twins: List<Model> = [before]
  for notes in seen.notebook() {
    twins = twins.flat_map(other => notes.suspects.map(list => {
      var twin = copy other
      twin.dealt.lists[notes.seat] = list
      twin
    }))
  }

  var wins = [0; 6]
  for edit twin in twins {
    wins[twin.play(Plan { ranking: plans[2].ranking }).taken[0]] += 1
  }

  expect seen.odds_without_glamour() == wins.map(count => percent(count, twins.size))
}
