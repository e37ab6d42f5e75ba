// Cuts a finished swap into the frames in which it's shown.
import ./pointing { Pointing }
import ./seats { Seat }
import ./swap { Swap }

// Each pointing is shown in three beats.
pub type Beat = hands_go_up | rings_glow | cards_move

pub data Frame { turn: Int, beat: Beat, hands: Pointing }

pub fn frames(shown: Swap) -> List<Frame> {
  var all = List<Frame>()
  for turn, hands in shown.pointings {
    for beat in Beat.all { all.push(Frame { turn, beat, hands }) }
  }

  all
}

pub fn Frame.is_glowing(self, seat: Seat) -> Bool {
  @beat != :hands_go_up and @hands.is_in_ring(seat)
}

// Returns who has the animal that this seat brought. With no frame, the swap is over.
pub fn holder(shown: Swap, frame: Frame?, animal: Seat) -> Seat {
  if frame is some(now) and now.hands.is_present[animal] {
    if now.beat != :cards_move or not now.hands.is_in_ring(animal) { return animal }
  }

  shown.new_owner(animal)
}
