// The bell plays the order that's on show, even with a card lifted. That order is saved in one of
// two ways, since the card may or may not still be lifted when the click comes.
//
// - A mouse or a finger sends the card back before its click, so going down saves the order.
// - A key can ring in the middle of a drag, when nothing goes down first, so the click saves it.
import icons { Icon }
import ../state
import ./lifting { hand_order }

pub view Bell(order: hand_order) {
  // A press that brought the tab up to date as it went down was about another game, so its click
  // doesn't ring.
  var is_press_spent = false

  fn begin_pointer_press() {
    @is_press_spent = order.unsaved is some(ranking) and not state.rank(ranking)
  }

  // A spent press that's let go elsewhere has no click to end it, and mustn't stop a key ringing.
  fn begin_key_press() { @is_press_spent = false }

  fn end_press() {
    if not @is_press_spent { state.ring_bell(order.unsaved) }
    @is_press_spent = false

    // On a phone, the bell is a long way below the circle.
    Window.scroll_to("top")
  }

  <button
    class="gilded"
    on.pointerdown={begin_pointer_press()}
    on.keydown={begin_key_press()}
    on.click={end_press()}
  >
    <Icon name={icons.bell_ring}/>"Ring the bell"
  </button>
}
