// The time that the clock shows, and the day's timetable.
import locale
import ../rules/timetable
import ../rules/wording { Minute, minutes_in_day, time_of }
import ./studio

// This is a value of its own, so that a new shape or seed doesn't have the day walked again.
live wording = studio.recipe.wording
pub live stretches = timetable.stretches(@wording)

pub var now = local_minute()

// A time that's being tried out in place of the real one.
pub var chosen: Minute? = none
pub var is_playing = false
pub live shown = @chosen else @now

pub fn show(minute: Minute?) {
  @is_playing = false
  @chosen = minute
}

pub fn play_or_pause() { @is_playing = not @is_playing }

task play {
  run while @is_playing

  loop {
    @chosen = timetable.next_change(@wording, @shown)
    await sleep(800ms)
  }
}

// Looking every second keeps up with a device that has slept, or whose clocks have changed.
task tick {
  loop {
    await sleep(1s)
    @now = local_minute()
  }
}

fn local_minute() -> Minute {
  (Clock.now().ms().floor_div(60_000) + Window.utc_offset_minutes()).floor_mod(minutes_in_day)
}

pub fn label(minute: Minute) -> Text { locale.time(time_of(minute)) }
