// When each line of a wording gets to speak.
import ./wording { Minute, Speaker, Wording, minutes_in_day }

// Minutes in a row during which a line is said, up to but not including `until`. A special time's
// stretch overlaps those of the hourly phrases that it says through [time].
pub data Stretch { from: Minute, until: Int, speaker: Speaker }

// They're in the order that they begin, and midnight ends them all.
pub fn stretches(wording: Wording) -> List<Stretch> {
  var found = List<Stretch>()

  // Where in `found` each line's latest stretch is.
  var latest = Map<Speaker, Int>()
  for minute in 0..minutes_in_day {
    for speaker in wording.lines_at(minute) {
      if latest.get(speaker) is some(at) and found[at].until == minute {
        found[at].until += 1
      } else {
        latest[speaker] = found.size
        found.push(Stretch { from: minute, until: minute + 1, speaker })
      }
    }
  }

  found
}

// The next minute that says something else, or just the next minute if none does.
pub fn next_change(wording: Wording, minute: Minute) -> Minute {
  said = wording.text_at(minute)
  for ahead in 1..minutes_in_day {
    later = (minute + ahead) % minutes_in_day
    if wording.text_at(later) != said { return later }
  }

  (minute + 1) % minutes_in_day
}
