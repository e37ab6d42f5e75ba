// The end of the game, when every list is shown.
import extra/data_table
import ../art/card { Card }
import ../art/portrait { PortraitShape }
import ../rules/game { Game }
import ../rules/needs { Line }
import ../rules/places { place_of }
import ../rules/round { household }
import ../rules/seats { all_seats, player }
import ../state
import ../story { ordinals, tell_winners }
import ./parchment { Progress, Shelf }
import ./seat_row { SeatRow }

pub view Results(ended: Game) {
  live winners = all_seats.filter(seat => place_of(seat, ended) == 1)

  <div class="results">
    <section class="curtain-call" class.triumph={@winners.has(player)}>
      <h2 tabindex="-1" autofocus>{tell_winners(@winners)}</h2>
      <p>
        "Your household comes {ordinals[place_of(player, ended) - 1]}, with {ended.score(player).with_noun("point", "points")}."
      </p>
      <div class="fan">
        for at, animal in household(ended.rounds, player) {
          <div style.--offset={at - 2}><Card animal={animal}/></div>
        }
      </div>
      <p class="deal">
        "This was "
        <strong>"deal {state.now.number} at {state.now.level.label}"</strong>
        ". A friend can play it from New game."
      </p>
      <div class="row">
        <button class="gilded" on.click={state.start(state.random_deal(), state.now.level)}>
          "Deal again"
        </button>
        <button class="sober" on.click={state.start(state.now.number, state.now.level)}>
          "Retry this deal"
        </button>
      </div>
    </section>
    <Register ended={ended}/>
  </div>
}

view Register(ended: Game) {
  live columns = [
    data_table.column("name", "Apprentice", sortable: false),
    data_table.column("household", "Household", sortable: false, has_data: false),
    data_table.column("list", "Secret list", sortable: false, has_data: false),
    data_table.column("score", "Score", sortable: false, numeric: true, has_data: false),
  ]
  live rows = all_seats.sorted_by(seat => place_of(seat, ended)).map(seat => SeatRow(seat))
  live table = data_table.table(@rows, row => row.name, @columns)

  <section class="register paper">
    <h2>"The register of households"</h2>
    <data_table.Table table={@table} label="Final scores" cards={false} class="ledger">
      view cell(row, field) { <Entry ended={ended} row={row} field={field}/> }
    </data_table.Table>
  </section>
}

view Entry(ended: Game, row: SeatRow, field: Str) {
  housed = household(ended.rounds, row.seat)

  match field {
    "name" => {
      <div class="entrant" class.you={row.seat == player}>
        <svg viewBox="-38 -50 76 88" aria-hidden="true"><PortraitShape seat={row.seat}/></svg>
        "{place_of(row.seat, ended)}. {row.name}"
      </div>
    }
    "household" => <Shelf housed={housed}/>
    "list" => {
      for line in Line.all {
        <Progress list={ended.deal.lists[row.seat]} line={line} housed={housed}/>
      }
    }
    else => <strong class="score">{ended.score(row.seat)}</strong>
  }
}
