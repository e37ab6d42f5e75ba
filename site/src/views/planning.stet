// The part of a round before the bell.
import icons { Icon }
import ../rules/ranking { Ranking }
import ../rules/rivals { Show }
import ../rules/seats { all_seats, player }
import ../state
import ./circle { Circle, HeldCard, Sitter }
import ./hand { Hand }

pub view Planning(show: Show, wishes: Ranking) {
  <Circle>
    for seat in all_seats {
      <Sitter seat={seat}/>
      <HeldCard animal={show[seat]} holder={seat} class="dealt"/>
    }
  </Circle>
  <div class="desk planning">
    <Hand show={show} wishes={wishes}/>
    <section class="step">
      <h2><b>"3"</b>"Swap"</h2>
      <p>
        "Everyone points at once, and closed rings trade. At worst, you keep {show[player].name}."
      </p>
      <button class="gilded" on.click={state.ring_bell()}>
        <Icon name={icons.bell_ring}/>"Ring the bell"
      </button>
    </section>
  </div>
}
