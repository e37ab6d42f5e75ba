// Tells a swap as it happens. Afterward, each pointing can be put back in the circle.
import ../art/card { Figurine }
import ../rules/round { Round }
import ../state
import ../story { tell_ring, tell_wait }

pub view Chronicle(round: Round, edit recalled: Int?) {
  <section class="step">
    <header>
      <h2>"The swap"</h2>
      <p>
        if state.is_playing_back {
          "Everyone points at the owner of their favorite. Closed rings trade and leave, and the rest point again."
        } else {
          "Choose a pointing to see it again. Where your rivals point gives their lists away."
        }
      </p>
    </header>
    <ol class="chronicle" aria-live="polite">
      for turn, hands in round.swap.pointings key turn {
        if state.frame is some(now) and turn > now.turn { continue }
        <li>
          <button
            class="plain"
            disabled={state.is_playing_back}
            aria-pressed={@recalled == turn}
            on.click={@recalled = if @recalled == turn { none } else { turn }}
          >
            <strong>"Pointing {turn + 1}"</strong>
            if state.frame is some(now) and now.turn == turn and now.beat == :hands_go_up {
              <span class="aside">"Hands go up…"</span>
            } else {
              <div class="leavers" aria-hidden="true">
                for seat in hands.rings().flat_map(ring => ring) {
                  <Figurine animal={round.show[seat]}/>
                }
              </div>
              for ring in hands.rings() key ring[0] {
                <span>{tell_ring(ring, round.show)}</span>
              }
              if tell_wait(hands, round.show) is some(reason) {
                <span class="aside">{reason}</span>
              }
            }
          </button>
        </li>
      }
    </ol>
  </section>
}
