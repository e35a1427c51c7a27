// Plays the argument, by itself or a beat at a time.
import ./calendar { Spot }
import ./editing
import ./game { Game }
import ./hearing { Beat, Hearing }

pub var current: Hearing? = none
pub var is_playing = false

// This is the date whose reason the pointer or the focus is on.
pub var singled_out: Spot? = none

pub live is_at_start = @current?.beat == :opening
pub live is_at_verdict = @current?.beat == :verdict

table time_to_read(beat: Beat) -> Duration {
  :noticing(_) => 2600ms
  :striking(_) => 1200ms
  else         => 2400ms
}

task advance {
  run while @is_playing and not editing.is_open
  restart on @current

  showing = @current else return
  await sleep(time_to_read(showing.beat))
  go_to(showing.next_beat())
}

pub fn open(position: Game) {
  @current = Hearing(position)
  @is_playing = true
  @singled_out = none
}

pub fn close() {
  @current = none
  @is_playing = false
}

// Playing from the verdict starts again from the top.
pub fn play_or_pause() {
  if @is_at_verdict { go_to(:opening) }
  @is_playing = not @is_playing
}

pub fn step_forward() {
  @is_playing = false
  if @current is some(showing) { go_to(showing.next_beat()) }
}

pub fn step_back() {
  @is_playing = false
  if @current is some(showing) { go_to(showing.previous_beat()) }
}

pub fn skip_to_verdict() { go_to(:verdict) }

pub fn single_out(date: Spot?) { @singled_out = date }

fn go_to(beat: Beat) {
  if edit @current is some(showing) { showing.beat = beat }
  @singled_out = none
  if beat == :verdict { @is_playing = false }
}
