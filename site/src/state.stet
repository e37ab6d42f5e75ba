// The game in progress. It lives in the browser's storage, so it's the same in every tab.
import storage
import ./chimes
import ./rules/animals { Talent }
import ./rules/deal { DealNumber, deal_count }
import ./rules/level { Level }
import ./rules/notebook { Notes }
import ./rules/playback { Beat, Frame, frames }
import ./rules/ranking { Ranking }
import ./rules/seats { Seat }
import ./rules/session { Session }
import ./rules/sight { sight_of }
import ./rules/stage { stage_of }

var first_deal = random_deal()

live saved =
  storage.slot("session", Session { number: @first_deal }, on.outside_change: stop_playback())

pub var is_first_visit = @saved.found is none
pub live now = @saved.value
pub live stage = stage_of(@now)

// The round that's on the screen. Rounds count from 0 everywhere but in what the player reads.
pub live round_index: Size = @now.played.size - (if @now.is_planning() { 0 } else { 1 })

// A playback that ends by itself is `just_ended` for a moment. The outcome is on show by then, but
// a press may still be meant for Skip to the end.
type Playback = stopped | showing(Frame) | just_ended

var playback = Playback.stopped
pub live frame: Frame? = if @playback is :showing(current) { current } else { none }
pub live is_playing_back = @frame is not none

pub live seen = sight_of(@now, @is_playing_back)
pub live seen_before_round = @seen.before_round(@round_index)
pub live all_notes = @seen.notebook()
pub live place_range = @seen.place_range()

pub fn notes_on(rival: Seat) -> Notes {
  @all_notes.first_where(notes => notes.seat == rival) else panic("the player isn't a rival")
}

pub fn random_deal() -> DealNumber { 1 + Random.below(deal_count) }

// Without this, a reload before the first move would deal again.
task keep_first_deal {
  if @saved.found is none { @saved.set(@now) }
}

// A press is about the game on the screen, so it's dropped if another tab has changed that since.
// This tab then catches up, and the result is false.
fn update(make_change: pure fn(edit Session)) -> ignorable Bool {
  on_screen = copy @now
  @saved.change(latest => {
    if latest != on_screen { return false }
    make_change(edit latest)
    true
  })
}

pub fn move_brush(seat: Seat) { update(it => it.plan.brushed = seat) }

pub fn toggle_glamour(talent: Talent) {
  update(it => it.plan.glamour = if it.plan.glamour == talent { none } else { talent })
}

// Returns false if the tab was behind, and so has only caught up.
pub fn rank(chosen: Ranking?) -> ignorable Bool { update(it => it.plan.ranking = copy chosen) }

// `unsaved` is the order on show, if a card is still lifted. The round is settled and saved first,
// so the playback is only for show. A tab that was behind plays back the swap that it finds.
pub fn ring_bell(unsaved: Ranking?) {
  update(it => {
    if unsaved is some(ranking) { it.plan.ranking = copy ranking }
    it.ring_bell()
  })

  if @stage is :reviewing(round) { play_back(frames(round.swap)) }
}

const just_ended_time = 0.5s

action play_back(reel: List<Frame>) {
  restart if running

  for next in reel {
    @playback = :showing(next)
    chimes.accompany(next)
    await sleep(length(next.beat))
  }

  @playback = :just_ended
  await sleep(just_ended_time)
  @playback = :stopped
}

table length(beat: Beat) -> Duration {
  :hands_go_up => 1.5s
  :rings_glow  => 0.9s
  :cards_move  => 1.1s
}

pub fn stop_playback() {
  play_back.stop()
  @playback = :stopped
}

// This waits out `just_ended` too, or a late press on Skip to the end would lose the outcome.
pub fn move_on() {
  if @playback is :stopped { update(it => it.is_reviewing = false) }
}

pub fn start(number: DealNumber, level: Level) {
  stop_playback()
  update(it => it = Session { number, level })
}
