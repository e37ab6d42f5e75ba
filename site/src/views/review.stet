// The part of a round after the bell: the swap as it's played back, and then its outcome.
import ../art/card { Card }
import ../rules/deal { round_count }
import ../rules/playback { Frame, holder }
import ../rules/round { Round }
import ../rules/seats { Seat, all_seats, player }
import ../state
import ../story { ordinals, tell_glamour, tell_wary }
import ./allowance { Allowance }
import ./arrow { Arrow }
import ./chronicle { Chronicle }
import ./circle { Circle, HeldCard, Sitter }

pub view Review(round: Round) {
  var recalled: Int? = none
  live still =
    @recalled.map(turn => Frame { turn, beat: :rings_glow, hands: round.swap.pointings[turn] })

  <Scene round={round} frame={if state.is_playing_back { state.frame } else { @still }}/>
  <div class="desk review">
    <Chronicle round={round} recalled={edit @recalled}/>
    <section class="step outcome">
      if state.is_playing_back {
        <button class="sober" autofocus on.click={state.stop_playback()}>"Skip to the end"</button>
      } else {
        <Prize round={round}/>
        if state.seen.glamours_left() is some(count) {
          were_wary = state.seen_before_round.wary()
          <p>
            <span class="grown-wary">
              {tell_wary(state.seen.wary().filter(seat => not were_wary.has(seat)))}
            </span>
            " "
            <Allowance count={count}/>
          </p>
        }
        <button class="gilded" autofocus on.click={state.move_on()}>
          if state.seen.rounds.size < round_count { "Next round" } else { "See the scores" }
        </button>
      }
    </section>
  </div>
}

// With no frame, this shows all of the round's rings together.
view Scene(round: Round, frame: Frame?) {
  // A pointing goes with who was wary at the time.
  live wary = if frame is none { state.seen.wary() } else { state.seen_before_round.wary() }

  <Circle>
    for seat in all_seats {
      if frame is some(now) {
        if now.hands.is_present[seat] {
          <Arrow
            key={now.hands.targets[seat]}
            from={seat}
            to={now.hands.targets[seat]}
            kind={if now.is_glowing(seat) { :ring } else { :wish }}
          />
        }
      } else {
        <Arrow from={seat} to={round.swap.taken[seat]} kind={:ring}/>
      }
    }
    for seat in all_seats {
      <Sitter seat={seat} is_wary={@wary.has(seat)} class.gone={has_gone(frame, seat)}/>
    }
    for seat in all_seats {
      <HeldCard
        animal={round.show[seat]}
        holder={holder(round.swap, frame, seat)}
        class.gone={has_gone(frame, seat)}
      />
    }
  </Circle>
}

fn has_gone(frame: Frame?, seat: Seat) -> Bool {
  frame is some(now) and not now.hands.is_present[seat]
}

view Prize(round: Round) {
  prize = round.animal_for(player)
  points = state.seen.list.gain(state.seen_before_round.housed(), prize)

  <div class="prize">
    <Card animal={prize}/>
    <div>
      <h2>
        if round.swap.taken[player] == player {
          "{prize.name} stays with you"
        } else {
          "{prize.name} is yours!"
        }
      </h2>
      <p>
        "Your {ordinals[round.ranking.position(round.swap.taken[player])]} choice, worth {points.with_noun("point", "points")}."
      </p>
      if state.seen.odds_without_glamour() is some(chances) {
        <p class="verdict">{tell_glamour(round.swap.taken[player], chances, round.show)}</p>
      }
    </div>
  </div>
}
