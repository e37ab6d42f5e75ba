import widgets/tooltips
import ./state
import ./views/masthead { Masthead }
import ./views/notebook { Notebook }
import ./views/parchment { Parchment }
import ./views/planning { Planning }
import ./views/results { Results }
import ./views/review { Review }

view Page() {
  <div id="top" class="page">
    <Masthead/>
    // The board takes the focus when the button that had it goes.
    <main class="board" tabindex="-1">
      match state.stage {
        :planning(show, grooming, wishes) => <Planning
          show={show}
          grooming={grooming}
          wishes={wishes}
        />
        // Another tab may retry this deal, so a deal and a round number don't identify a swap.
        :reviewing(round) => <Review key={state.now} round={round}/>
        :finished(ended) => <Results ended={ended}/>
      }
      // These come last, so that Tab reaches the controls before the animals on the shelves.
      if state.stage is not :finished(_) {
        <Parchment/>
        <Notebook/>
      }
    </main>
    <tooltips.Tooltips/>
  </div>
}
