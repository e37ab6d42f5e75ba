// How to play, beside a ring of three that trades over and over.
import widgets/dialog
import ../rules/animals { deck }
import ../rules/seats { Seat }
import ../story { odds_tip, seal_tip, worth_tip }
import ./arrow { Arrow }
import ./circle { Circle, HeldCard, Sitter }

// Each row has a seat, the seat that it points at, and that seat's card in the deck.
const example: List<(Seat, Seat, Int)> = [(0, 2, 0), (2, 4, 7), (4, 0, 25)]

pub view Guide(on.close) {
  <dialog.Dialog class="guide" aria-label="How to play" on.close={on.close()}>
    <div class="spread">
      <div>
        <h2 tabindex="-1" autofocus>"It's registration day!"</h2>
        <p>
          "Six apprentices each have a secret list of talents. In each of five rounds, everyone is dealt a magical animal, and it's seldom the right one. Swap your way to the best household."
        </p>
        <p>
          "After each swap, your list says what place you're in so far, as nearly as your notebook can tell. A range, such as “second or third”, runs from your best place to your worst, over all the lists that your rivals might have. Equal scores share a place, and the last screen has the true one."
        </p>
        <Demonstration/>
      </div>
      <div class="step">
        <h2><b>"1"</b>"Groom"</h2>
        <p>
          "Give one animal a glamour, so that it seems to have two more stars of a talent. Make yours into bait, or a rival's into a decoy. A glamour wears off, and scores nothing."
        </p>
        <h2><b>"2"</b>"Rank"</h2>
        <p>
          "Put the six animals in order. Your rivals rank by what their own households lack, and your notebook works out what that might be. A dashed arrow is a rival's likeliest first choice, and its chance is by their name."
        </p>
        <p>"{worth_tip}. {seal_tip}. {odds_tip}."</p>
        <h2><b>"3"</b>"Swap"</h2>
        <p>
          "Everyone points at the owner of their favorite. Any closed ring trades and leaves, and the rest point again. You never leave with an animal that you ranked below your own."
        </p>
        <button class="gilded" on.click={on.close()}>"To the circle"</button>
      </div>
    </div>
    <MasterRules/>
  </dialog.Dialog>
}

view MasterRules() {
  <section class="master step">
    <h2>"Master level"</h2>
    <p>"At Novice, only you groom. Choose Master under New game, and your rivals answer back."</p>
    <div class="points">
      <p>
        <b>"Three glamours. "</b>
        "They have to last the whole game. Trying one is free, and it's spent when the bell rings with it on."
      </p>
      <p>
        <b>"Rivals groom in turn. "</b>
        "Each round, one finds their favorite animal. Unless it's their own, they give theirs the talent that its owner let slip, which may be the rumor on your list."
      </p>
      <p>
        <b>"Theirs has a dashed border. "</b>
        "It fools the other rivals, but not you or its maker, and your notebook learns from it. You can't groom that animal."
      </p>
      <p>
        <b>"Fooled once, wary for good. "</b>
        "A rival who leaves with someone else's glamour, even on their own animal, ranks every animal as it was dealt from then on. They still groom."
      </p>
    </div>
  </section>
}

view Demonstration() {
  var has_traded = false

  task trade {
    while not Window.matches_media("(prefers-reduced-motion: reduce)") {
      await sleep(2.5s)
      @has_traded = not @has_traded
    }
  }

  <div class="demonstration" class.reset={not @has_traded} aria-hidden="true">
    <Circle>
      for (seat, target, _) in example key seat {
        <Arrow from={seat} to={target} kind={if @has_traded { :ring } else { :wish }}/>
        <Sitter seat={seat}/>
      }
      for (seat, target, card) in example key seat {
        <HeldCard animal={deck[card]} holder={if @has_traded { seat } else { target }}/>
      }
    </Circle>
  </div>
}
