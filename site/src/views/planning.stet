// The part of a round before the bell.
import icons { Icon }
import extra/sortable
import ../art/star { Star }
import ../rules/forecast { odds, outlooks_from }
import ../rules/game { Grooming, groom }
import ../rules/ranking { Ranking }
import ../rules/rivals { Show, as_dealt }
import ../rules/seats { Seat, all_seats, player }
import ../state
import ../story { tell_grooming }
import ./arrow { Arrow }
import ./brush { Brush, BrushMark }
import ./circle { Circle, HeldCard, Sitter }
import ./consult { Consult }
import ./hand { Hand }
import ./hunches { Hunches }

pub view Planning(show: Show, grooming: Grooming?, wishes: Ranking) {
  live groomed = groom(show, grooming)
  live outlooks = outlooks_from(state.all_notes, @groomed)
  live sorting = sortable.board(
    [wishes.order],
    seat => seat,
    seat => show[seat].name,
    flow: :across,
    on.move: state.rank(after_move(wishes, value)),
  )

  // A lifted card counts where it shows, though nothing is saved until it's put down.
  live unsaved = @sorting.planned.map(move => after_move(wishes, move))
  live shown = @unsaved else wishes

  // A press that has brought the tab up to date does no more, since it was about another game.
  var is_press_spent = false

  // A lifted card goes back once the bell is pressed, which is before the bell hears its click.
  fn put_card_down() {
    @is_press_spent = @unsaved is some(ranking) and not state.rank(ranking)
  }

  fn ring_bell() {
    if not @is_press_spent { state.ring_bell(@unsaved) }
    @is_press_spent = false

    // On a phone, the bell is a long way below the circle.
    Window.scroll_to("top")
  }

  <Circle>
    <Arrow key={@shown.order[0]} from={player} to={@shown.order[0]} kind={:wish}/>
    <Hunches outlooks={@outlooks}/>
    for seat in all_seats {
      <Sitter seat={seat} is_wary={state.seen.wary().has(seat)}/>
      // Clicking a card is a shortcut for the select in Brush, which is how the keyboard does it.
      <g
        role="presentation"
        on.click={if state.seen.can_groom(show[seat]) { state.move_brush(seat) }}
      >
        <HeldCard
          animal={@groomed[seat]}
          holder={seat}
          class="dealt"
          class.groomable={state.seen.can_groom(show[seat])}
        />
      </g>
    }
    if state.seen.can_groom(show[state.now.plan.brushed]) {
      <BrushMark seat={state.now.plan.brushed}/>
    }
  </Circle>
  <div class="desk planning">
    if state.seen.groomer() is some(rival) {
      <p class="news" role="status">
        if show[rival].glamour is some(glamour) { <Star talent={glamour.talent} finish={:bait}/> }
        <span>{tell_grooming(rival, show[rival])}</span>
      </p>
    }
    <Brush show={show} glamour={grooming?.glamour}/>
    <Consult/>
    <Hand
      show={as_dealt(show)}
      wishes={@shown}
      chances={odds(@outlooks, @shown)}
      sorting={@sorting}
    />
    <section class="step">
      <h2><b>"3"</b>"Swap"</h2>
      <p>
        "You get an animal when the pointing leads from its owner back to you. At worst, you keep {show[player].name}."
      </p>
      <button
        class="gilded"
        on.pointerdown={put_card_down()}
        on.keydown={@is_press_spent = false}
        on.click={ring_bell()}
      >
        <Icon name={icons.bell_ring}/>"Ring the bell"
      </button>
    </section>
  </div>
}

fn after_move(wishes: Ranking, move: sortable.Move<Seat>) -> Ranking {
  var order = copy wishes.order
  move.apply(edit order, seat => seat)
  Ranking { order }
}
