// The game in progress. It lives in the browser's storage, so it's the same in every tab.
import storage
import ./rules/deal { DealNumber, deal_count }
import ./rules/session { Session }

var first_deal = random_deal()
live saved = storage.slot("session", Session { number: @first_deal })

pub live now = @saved.value
pub live game = @now.game()

pub fn random_deal() -> DealNumber { 1 + Random.below(deal_count) }

// Without this, a reload before the first move would deal again.
task keep_first_deal {
  if @saved.found is none { @saved.set(@now) }
}
