// A slow, plain game, written from README.md. It shares the deal with the real one, and no rule.
import random
import ./animals { Animal, Glamour, Talent }
import ./deal { Deal }
import ./level { Level }
import ./notebook { Notes }
import ./ranking { Ranking }
import ./seats { Seat, all_seats }
import ./session { Plan }

pub data Model {
  dealt: Deal,
  level: Level,
  homes: List<List<Animal>>,
  spent: Int = 0,
  wary: List<Seat> = [],
}

pub data Finger { from: Seat, to: Seat, is_in_ring: Bool }

pub data Outcome {
  shown: List<Animal>,
  order: List<Seat>,
  turns: List<List<Finger>>,
  taken: List<Seat>,
}

pub fn Model.new(dealt: Deal, level: Level) -> Model {
  Model { dealt, level, homes: List.filled(6, List<Animal>()) }
}

// Returns the cards of the round that's about to be played.
pub fn Model.cards(self) -> List<Animal> { @dealt.shows[@homes[0].size][..] }

pub fn Model.score(self, seat: Seat) -> Int { @score_with(seat, []) }

// Those who score the same all have the place of the first of them.
pub fn Model.place(self, seat: Seat) -> Int {
  best_first = all_seats.map(other => @score(other)).sorted().reversed()
  1 + (best_first.find(@score(seat)) else panic("every seat has a score"))
}

// Returns the player's best and worst place, when each rival may have any of their suspected lists.
// That's with every rival on the list that scores them least, and then on the one that scores most.
pub fn Model.places(self, all_notes: [Notes]) -> (Int, Int) {
  var kindest = copy self, harshest = copy self
  for notes in all_notes {
    least_first = notes.suspects.sorted_by(list => {
      var twin = copy self
      twin.dealt.lists[notes.seat] = list
      twin.score(notes.seat)
    })

    kindest.dealt.lists[notes.seat] = least_first[0]
    harshest.dealt.lists[notes.seat] = least_first[least_first.size - 1]
  }

  (kindest.place(0), harshest.place(0))
}

pub fn Model.worth(self, seat: Seat, card: Animal) -> Int {
  @score_with(seat, stars_on(card)) - @score(seat)
}

fn stars_on(card: Animal) -> List<Talent> {
  var stars: List<Talent> = [card.gift, card.gift, card.knack]
  if card.glamour is some(glamour) { stars.extend([glamour.talent, glamour.talent]) }
  stars
}

fn Model.score_with(self, seat: Seat, extra: [Talent]) -> Int {
  list = @dealt.lists[seat]
  stars = @homes[seat].flat_map(stars_on) + extra
  [(list.first, 5, 3), (list.second, 4, 2), (list.third, 3, 1)].sum(((talent, wanted, rate)) => {
    held = stars.count(star => star == talent)
    min(held, wanted) * rate + (if held >= wanted { 3 } else { 0 })
  })
}

// The sort is stable, so ties stay in clockwise order.
pub fn Model.order_by_points(self, seat: Seat, cards: [Animal]) -> List<Seat> {
  clockwise = all_seats[seat + 1..] + all_seats[..seat + 1]
  clockwise.sorted_by(owner => -@worth(seat, cards[owner]))
}

// Returns the cards with whichever glamours are played.
pub fn Model.groomed(self, plan: Plan) -> List<Animal> {
  var cards = @cards()
  rival = all_seats[@homes[0].size + 1]
  owner = @order_by_points(rival, cards)[0]
  is_answering = @level == :master and owner != rival
  if is_answering {
    cards[rival].glamour = Glamour { talent: @dealt.rumors[owner], maker: rival }
  }

  is_barred = (is_answering and plan.brushed == rival) or (@level == :master and @spent == 3)
  if plan.glamour is some(talent) and not is_barred {
    cards[plan.brushed].glamour = Glamour { talent, maker: 0 }
  }

  cards
}

pub fn Model.play(edit self, plan: Plan) -> Outcome {
  cards = @cards()
  seeming = @groomed(plan)
  var orders = all_seats.map(
    seat => @order_by_points(
      seat,
      all_seats.map(owner => if @wary.has(seat) or seeming[owner].glamour?.maker == seat {
        cards[owner]
      } else {
        seeming[owner]
      }),
    )
  )
  orders[0] = plan.ranking?.order else @order_by_points(0, cards)

  var waiting = copy all_seats, taken = copy all_seats, turns = List<List<Finger>>()
  while not waiting.is_empty() {
    for seat in waiting {
      taken[seat] = orders[seat].filter(owner => waiting.has(owner))[0]
    }

    // Dropping whoever nobody points at, over and over, leaves just the rings.
    var leaving = copy waiting
    for _ in waiting {
      leaving = leaving.filter(seat => leaving.any(other => taken[other] == seat))
    }

    turns.push(waiting.map(from => Finger { from, to: taken[from], is_in_ring: leaving.has(from) }))
    waiting.retain(seat => not leaving.has(seat))
  }

  for seat in all_seats { @homes[seat].push(cards[taken[seat]]) }
  if @level == :master {
    @wary = all_seats[1..].filter(
      seat => @wary.has(seat) or (seeming[taken[seat]].glamour?.maker else seat) != seat
    )
  }

  @spent += seeming.count(card => card.glamour?.maker == 0)
  Outcome { shown: seeming, order: orders[0], turns, taken }
}

// Most of these groom, and most have a ranking of their own.
pub fn random_plan(edit rng: random.Rng) -> Plan {
  Plan {
    brushed: all_seats[rng.below(6)],
    glamour: Talent.all.get(rng.below(8)),
    ranking: if rng.below(3) == 0 { none } else { Ranking { order: rng.sample(all_seats, 6) } },
  }
}
