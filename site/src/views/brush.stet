// The choice of an animal to groom, and of the talent that it should seem to have.
import icons { Icon }
import ../art/star { Star }
import ../cast { possessive }
import ../rules/animals { Talent, glamour_stars }
import ../rules/seats { Seat, all_seats }
import ../rules/show { Show }
import ../state
import ./allowance { Allowance }
import ./geometry { card_point }

pub view Brush(show: Show, glamour: Talent?) {
  live brushed = state.now.plan.brushed
  live left = state.seen.glamours_left()

  <section class="step brush">
    <header>
      <h2><b>"1"</b>"Groom"</h2>
      <select
        id="brushed"
        aria-label="Animal to groom"
        disabled={@left == 0}
        value={@brushed}
        on.change={state.move_brush(value)}
      >
        for seat in all_seats {
          <option value={seat} disabled={show[seat].glamour is not none}>
            "{show[seat].name} ({possessive(seat)})"
          </option>
        }
      </select>
    </header>
    <div class="pots" role="group" aria-label="Glamour">
      for talent in Talent.all {
        <button
          class="talent-{talent.name}"
          disabled={not state.seen.can_groom(show[@brushed])}
          aria-pressed={glamour == talent}
          on.click={state.toggle_glamour(talent)}
        >
          <Star talent={talent}/>{talent.label}
        </button>
      }
    </div>
    <p>
      if @left is some(count) {
        <Allowance count={count}/> " "
      }
      if @left == 0 {
        "You can't groom again in this game."
      } else if show[@brushed].glamour is not none {
        "Choose another animal to groom."
      } else if glamour is some(talent) {
        stars = "{glamour_stars} extra {talent.label} stars on {show[@brushed].name}"
        if state.seen.wary().is_empty() {
          "Rivals see {stars} until the round ends."
        } else {
          "Rivals see {stars}, unless they're wary."
        }
        " Press {talent.label} again to undo."
      } else {
        "Tempt your rivals! Pick a talent, and {show[@brushed].name} will seem to have {glamour_stars} more stars of it this round."
      }
    </p>
  </section>
}

// Marks the card in the circle that a glamour would go on.
pub view BrushMark(seat: Seat) {
  at = card_point(seat)

  <g class="brush-mark" style.translate="{at.x - 50.0}px {at.y - 70.0}px">
    <circle r="16"/>
    <Icon name={icons.brush} class="bristles" x="-9" y="-9" width="18" height="18"/>
  </g>
}
