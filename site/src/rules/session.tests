import random
import ./animals { Glamour }
import ./grooming { glamours_left }
import ./model { Model, random_plan }
import ./seats { all_seats }
import ./wariness { is_wary }

test "any game agrees with the plain model, and is the same after it's saved" (
  number: DealNumber,
  level: Level,
  seed: u32,
) {
  var now = Session { number, level }, plain = Model(Deal(number), level), rng = random.new(seed)
  for at in 0..5 {
    plan = random_plan(edit rng)
    outcome = plain.play(plan)

    now.plan = plan
    now.ring_bell()
    now = json.decode<Session>(json.encode(now))
    current = now.game()
    expect current.rounds[at].show[..] == outcome.shown
      and current.rounds[at].ranking.order == outcome.order
    for seat in all_seats {
      expect household(current.rounds, seat) == plain.homes[seat]
      expect current.score(seat) == plain.score(seat)
      expect is_wary(seat, level, current.rounds) == plain.wary.has(seat)
    }

    now.is_reviewing = false
  }
}

test "the bell plays the plan once, and clears it for the next round" {
  var now = Session { number: 7, plan: Plan { brushed: 3, glamour: :herb } }
  now.ring_bell()
  now.ring_bell()
  expect now.game().rounds.map(round => round.show[3].glamour?.talent) == [some(Talent.herb)]
  expect now.plan == Plan {}
}

test "a save that asks for five glamours gets three at Master" {
  (level, played) = each((Level.novice, 5), (Level.master, 3))
  rounds =
    Session { number: 7, level, played: List.filled(5, Plan { glamour: :fire }) }.game().rounds
  expect rounds.map(round => round.has_players_glamour()) == List.filled_by(5, at => at < played)
}

test "a save can't put a glamour over a rival's, and isn't charged for asking" {
  played =
    Session { number: 7, level: :master, played: [Plan { brushed: 1, glamour: :fire }] }.game()
  expect played.rounds[0].show[1].glamour == Glamour { talent: :herb, maker: 1 }
  expect glamours_left(:master, played.rounds) == 3
}

test "there's no sixth round" {
  var now = Session { number: 7 }
  for _ in 0..6 {
    now.ring_bell()
    now.is_reviewing = false
  }

  expect now.played.size == 5 and now.game().is_over()
}

test "a glamour doesn't sway the player's own ranking" {
  expect Plan { brushed: 1, glamour: :fire }.ranking_in(Game(Deal(7), :novice)).order
    == [4, 2, 0, 3, 1, 5]
}

test "a save that breaks the rules isn't read" {
  expect json.try_decode<Session>(`{"number":7,"plan":{"ranking":{"order":[0,1,2,3,4,5]}}}`)
    is not none
  text = each(
    `{"number":7,"plan":{"ranking":{"order":[0,0,2,3,4,5]}}}`,
    `{"number":7,"plan":{"brushed":6}}`,
    `{"number":7,"played":[{},{},{},{},{},{}]}`,
    `{"number":7,"is_reviewing":true}`,
    `{"number":0}`,
    `{"number":7,"level":"wizard"}`,
  )
  expect json.try_decode<Session>(text) is none
}
