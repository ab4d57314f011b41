// A slider over the whole day, to try the clock at any time.
import icons { Icon }
import ../rules/wording { minutes_in_day }
import ../state/dial
import ../state/studio

pub view DayBar() {
  <div class="day-bar">
    <div class="row">
      <p class="caption">
        <time>{dial.label(dial.shown)}</time>
        <q>{studio.recipe.wording.text_at(dial.shown)}</q>
      </p>
      <button class="small" on.click={dial.play_or_pause()}>
        if dial.is_playing {
          <Icon name={icons.pause}/>"Pause"
        } else {
          <Icon name={icons.play}/>"Play the day"
        }
      </button>
      <button class="small" disabled={dial.chosen is none} on.click={dial.show(none)}>
        "Back to now"
      </button>
    </div>
    <div class="sky">
      <SpanMarks/>
      <input
        type="range"
        aria-label="Time of day"
        aria-valuetext={dial.label(dial.shown)}
        min="0"
        max={minutes_in_day - 1}
        value={dial.shown}
        on.input={dial.show(value)}
      />
    </div>
    <div class="hours" aria-hidden="true">
      for hour in 0..=24 by 6 { <span>{dial.label(hour % 24 * 60)}</span> }
    </div>
  </div>
}

view SpanMarks() {
  <svg viewBox="0 0 {minutes_in_day} 40" preserveAspectRatio="none" aria-hidden="true">
    for stretch in dial.stretches.filter(stretch => stretch.speaker is :span(_)) key stretch.from {
      <rect x={stretch.from} y="13" width={stretch.until - stretch.from} height="14" rx="5"/>
    }
  </svg>
}
