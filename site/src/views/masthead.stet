import icons { Icon }
import widgets/dialog
import ../chimes
import ../rules/deal { DealNumber, round_count }
import ../rules/level { Level }
import ../state
import ../story { tell_level }
import ./guide { Guide }

pub view Masthead() {
  var is_reading_guide = state.is_first_visit
  var is_choosing_deal = false

  <header class="masthead">
    <h1>"Familiar Swap Day"</h1>
    <p class="rounds">
      for at in 0..round_count {
        <i class.past={at < state.seen.rounds.size} class.present={at == state.round_index}></i>
      }
      <span>"Round {state.round_index + 1} of {round_count}"</span>
    </p>
    <button class="ghost" on.click={@is_reading_guide = true}>
      <Icon name={icons.book_open}/><span>"How to play"</span>
    </button>
    <button class="ghost" on.click={@is_choosing_deal = true}>
      <Icon name={icons.shuffle}/><span>"New game"</span>
    </button>
    <button
      class="ghost"
      aria-label={if chimes.is_muted { "Turn sound on" } else { "Turn sound off" }}
      on.click={chimes.toggle()}
    >
      <Icon name={if chimes.is_muted { icons.volume_x } else { icons.volume_2 }}/>
    </button>
  </header>
  if @is_reading_guide { <Guide on.close={@is_reading_guide = false}/> }
  if @is_choosing_deal { <NewGame on.close={@is_choosing_deal = false}/> }
}

view NewGame(on.close) {
  var typed = ""
  var level = state.now.level
  live number = DealNumber.of(@typed.trim().to_int() else 0)
  live is_wrong = @number is none and not @typed.is_blank()

  fn begin() {
    state.start(@number else state.random_deal(), @level)
    on.close()
  }

  <dialog.Dialog aria-label="Start a new game" on.close={on.close()}>
    <form on.submit={begin()}>
      <h2>"Start a new game?"</h2>
      <p>
        "You'll leave this one, which is deal {state.now.number}. A friend who enters that number gets the same cards and lists."
      </p>
      <label>
        "Deal number"
        <input
          inputmode="numeric"
          placeholder="Leave blank for a surprise"
          aria-invalid={@is_wrong}
          value={edit @typed}
        />
      </label>
      if @is_wrong {
        <p class="danger" role="alert">"Choose a number from 1 to {deal.deal_count}."</p>
      }
      <fieldset>
        <legend>"Level"</legend>
        for choice in Level.all {
          <label class="level">
            <input
              type="radio"
              name="level"
              checked={@level == choice}
              on.change={@level = choice}
            />
            <span><b>{choice.label}</b><small>{tell_level(choice)}</small></span>
          </label>
        }
      </fieldset>
      <footer>
        <button type="button" class="sober" on.click={on.close()}>"Keep playing"</button>
        <button class="gilded" disabled={@is_wrong}>"Deal"</button>
      </footer>
    </form>
  </dialog.Dialog>
}
