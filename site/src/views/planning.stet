// The part of a round before the bell.
import ../art/star { Star }
import ../rules/forecast { odds, outlooks_from }
import ../rules/grooming { Grooming, groom }
import ../rules/ranking { Ranking }
import ../rules/seats { all_seats, player }
import ../rules/show { Show, as_dealt }
import ../state
import ../story { tell_grooming }
import ./arrow { Arrow }
import ./bell { Bell }
import ./brush { Brush, BrushMark }
import ./circle { Circle, HeldCard, Sitter }
import ./consult { Consult }
import ./hand { Hand }
import ./hunches { Hunches }
import ./lifting { hand_order }

pub view Planning(show: Show, grooming: Grooming?, wishes: Ranking) {
  live groomed = groom(show, grooming)
  live outlooks = outlooks_from(state.all_notes, @groomed)
  live order = hand_order(show, wishes)
  live favorite = @order.shown.order[0]

  <Circle>
    <Arrow key={@favorite} from={player} to={@favorite} kind={:wish}/>
    <Hunches outlooks={@outlooks}/>
    for seat in all_seats {
      <Sitter seat={seat} is_wary={state.seen.wary().has(seat)}/>
      // Clicking a card is a shortcut for the select in Brush, which is how the keyboard does it.
      <g
        role="presentation"
        on.click={if state.seen.can_groom(show[seat]) { state.move_brush(seat) }}
      >
        <HeldCard
          animal={@groomed[seat]}
          holder={seat}
          class="dealt"
          class.groomable={state.seen.can_groom(show[seat])}
        />
      </g>
    }
    if state.seen.can_groom(show[state.now.plan.brushed]) {
      <BrushMark seat={state.now.plan.brushed}/>
    }
  </Circle>
  <div class="desk planning">
    if state.seen.groomer() is some(rival) {
      <p class="news" role="status">
        if show[rival].glamour is some(glamour) { <Star talent={glamour.talent} finish={:bait}/> }
        <span>{tell_grooming(rival, show[rival])}</span>
      </p>
    }
    <Brush show={show} glamour={grooming?.glamour}/>
    <Consult/>
    <Hand show={as_dealt(show)} order={@order} chances={odds(@outlooks, @order.shown)}/>
    <section class="step">
      <h2><b>"3"</b>"Swap"</h2>
      <p>
        "You get an animal when the pointing leads from its owner back to you. At worst, you keep {show[player].name}."
      </p>
      <Bell order={@order}/>
    </section>
  </div>
}
