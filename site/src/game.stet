// The piece that's on the pillow, and the clock that moves it.
import ./ahead { Ahead }
import ./bench
import ./collection
import ./controls
import ./copies
import ./guide
import ./leaving
import ./memory
import ./pattern { Pattern }
import ./run { tick }
import ./sag
import ./sampler
import ./sitting { pulling_time, resting_time }
import ./speaker
import ./strands
import ./tally { Tally }
import ./tune { Sounding }

pub live piece = bench.piece
pub live chosen = @piece.pattern
pub live is_paused = bench.sitting.is_paused
pub live is_moving = @piece.phase is :running(_) and not @is_paused
pub live was_helped = @piece.was_helped()
pub live is_guided = @piece.is_guided()

pub live hand = if @is_guided {
  guide.hand(@chosen, @piece.lace, bench.sitting.took_over)
} else {
  controls.hand
}

pub live woven = strands.of(@piece.lace)
pub live is_unpinned = @piece.phase == :unpinned
pub live is_at_rest = bench.sitting.seconds_unpinned >= resting_time

pub live shown = if @is_unpinned {
  sag.hang(@woven, sag.progress_at(bench.sitting.seconds_unpinned - pulling_time))
} else {
  @woven
}

pub live score = Tally.of(@piece.pattern.requests, @piece.lace.placed())
pub live ahead = if @piece.has_thread_to_lay() { Ahead.of(@chosen, @piece.lace) } else { Ahead {} }

// Clears the pillow for a new piece. app.stet says which controls may, and when they have to ask.
pub action start_over(id: Text) {
  restart if running

  if copies.reconcile() == :overtaken { return }

  // A question about this piece is withdrawn if another copy of the page replaces it.
  before = copies.times_overtaken
  await race(() => await ask_and_begin(id), () => { await until copies.times_overtaken > before })
}

fn ask_and_begin(id: Str) {
  // Until it's been rehearsed, an own pattern would be taken for a deleted one. The player may
  // carry on meanwhile.
  pause()
  await until collection.find(id) is not none or not collection.is_rehearsing
  pause()

  detail = "The threads that you've laid will be taken off the pillow."
  if @piece.is_half_made() and not await leaving.ask(detail) { return }
  if copies.reconcile() == :overtaken { return }
  begin(collection.find(id) else sampler.patterns[0])
}

fn begin(pattern: Pattern) {
  bench.begin(pattern)
  Window.scroll("html", 0, 0)
  Window.focus("next-step")
}

// Lets a waiting bobbin go, or a paused one go on.
pub fn go() {
  if @is_moving or copies.reconcile() == :overtaken { return }

  // The mouse may have been left anywhere, so it steers only once it moves again.
  controls.forget_target()
  speaker.wake()
  bench.release()
}

// Has the guide lay the rest of the working thread.
pub fn show_me() {
  if copies.reconcile() == :overtaken { return }
  bench.hand_to_the_guide()
  go()

  // On a split screen, the button is a long way below the pillow.
  Window.scroll_into_view("pillow")
}

pub fn pause() {
  if not @is_moving or copies.reconcile() == :overtaken { return }
  bench.stop_the_bobbin()
  bench.keep_the_bobbins_place()
}

pub fn pull_pins() {
  if copies.reconcile() == :overtaken { return }

  // The stars go first, since a piece that's stored with its pins out can't earn them again.
  if not @piece.was_helped() { collection.record(@chosen, @score.stars()) }
  bench.pull_pins()
  speaker.play(tune.flourish(@piece, pulling_time))
}

task let_it_hang {
  run while @is_unpinned and not @is_at_rest

  start = await Window.next_frame()
  loop {
    now = await Window.next_frame()
    bench.hang_for((now - start) / 1000.0)
  }
}

task swing {
  run while @is_moving

  var last_frame = await Window.next_frame(), seconds_due = 0.0
  loop {
    now = await Window.next_frame()
    if copies.reconcile() == :overtaken { return }

    // A hidden tab gets no frames, and the bobbin shouldn't leap when it's shown again.
    seconds_due += min(now - last_frame, 100.0) / 1000.0 * memory.pace.rate
    last_frame = now
    while seconds_due >= tick {
      before = Sounding.of(@piece)
      bench.advance(@hand)
      speaker.play(tune.since(before, @piece))
      seconds_due -= tick
    }
  }
}

// A crossing can't be undone, so the bobbin stops when the player goes to another window or leaves
// the page. Keys that are let go elsewhere are never reported.
task pause_when_away {
  loop {
    await Window.wait_for(["blur", "visibilitychange", "pagehide"])
    controls.release_all()
    pause()
  }
}
