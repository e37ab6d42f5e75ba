// All that the page saves. The rest of a game is worked out again from this.
import json { Json }
import ./deal { Deal, DealNumber }
import ./game { Game }

pub data Session { number: DealNumber }
pub Session is Json

pub fn Session.game(self) -> Game { Game(Deal(@number)) }
