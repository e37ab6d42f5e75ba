// The six cards, for the player to put in order.
import extra/sortable
import ../art/card { Card }
import ../cast { possessive }
import ../rules/seats { player }
import ../rules/show { Show }
import ../state
import ../story { odds_tip, worth_tip }
import ./lifting { hand_order }

pub view Hand(show: Show, order: hand_order, chances: List<Int>) {
  <section class="step">
    <header>
      <h2><b>"2"</b>"Rank"</h2>
      <p>"Drag your favorites to the front."</p>
      <button
        class="ghost small"
        disabled={state.now.plan.ranking is none}
        on.click={state.rank(none)}
      >
        "Sort by points"
      </button>
    </header>
    <sortable.Column class="hand" board={order.sorting} index={0} label="Your ranking">
      view row(seat) {
        <span class="position" aria-hidden="true">{order.shown.position(seat) + 1}</span>
        <div class="choice" class.unwanted={order.shown.prefers(player, seat)}>
          <Card animal={show[seat]}/>
          <span class="worth" data-tip={worth_tip}>
            "+{state.seen.list.gain(state.seen.housed(), show[seat])}"
          </span>
          <span class="owner" class.own={seat == player}>{possessive(seat)}</span>
          <span class="odds" style.--filled="{chances[seat]}%" data-tip={odds_tip}>
            "{chances[seat]}% chance"
          </span>
        </div>
      }
    </sortable.Column>
  </section>
}
