import ./state
import ./views/circle { Circle, HeldCard, Sitter }
import ./rules/seats { all_seats }

view Page() {
  <div class="page">
    <header class="masthead"><h1>"Familiar Swap Day"</h1></header>
    <main class="board">
      <Circle>
        for seat in all_seats {
          <Sitter seat={seat}/>
          <HeldCard animal={state.game.deal.shows[0][seat]} holder={seat}/>
        }
      </Circle>
    </main>
  </div>
}
