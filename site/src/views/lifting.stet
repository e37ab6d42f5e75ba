// The order of the player's hand, which a lifted card changes before anything is saved.
import extra/sortable
import ../rules/ranking { Ranking }
import ../rules/seats { Seat }
import ../rules/show { Show }
import ../state

pub helper hand_order(show: Show, saved: Ranking) {
  pub live sorting = sortable.board(
    [saved.order],
    seat => seat,
    seat => show[seat].name,
    flow: :across,
    on.move: state.rank(after_move(saved, value)),
  )

  // This is none unless a card is lifted.
  pub live unsaved = @sorting.planned.map(move => after_move(saved, move))

  // A lifted card counts where it shows, so the screen goes by this.
  pub live shown = @unsaved else saved
}

fn after_move(ranking: Ranking, move: sortable.Move<Seat>) -> Ranking {
  var order = copy ranking.order
  move.apply(edit order, seat => seat)
  Ranking { order }
}
