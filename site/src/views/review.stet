// The part of a round after the bell.
import ../rules/deal { round_count }
import ../rules/game { Round }
import ../rules/seats { all_seats, player }
import ../state
import ./circle { Circle, HeldCard, Sitter }

pub view Review(round: Round) {
  <Circle>
    for seat in all_seats {
      <Sitter seat={seat}/>
      <HeldCard animal={round.animal_for(seat)} holder={seat}/>
    }
  </Circle>
  <div class="desk">
    <section class="step outcome">
      <h2>"{round.animal_for(player).name} comes home with you"</h2>
      <button class="gilded" autofocus on.click={state.move_on()}>
        if state.round_number < round_count { "Next round" } else { "See the scores" }
      </button>
    </section>
  </div>
}
