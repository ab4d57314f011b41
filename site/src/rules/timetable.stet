// When each line of a wording gets to speak.
import ./wording { Minute, Speaker, Wording, minutes_in_day }

// Minutes in a row that have one speaker, up to but not including `until`.
pub data Stretch { key from: Minute, until: Int, speaker: Speaker }

pub fn stretches(wording: Wording) -> List<Stretch> {
  var found = List<Stretch>()
  for minute in 0..minutes_in_day {
    speaker = wording.speaker_at(minute)
    if found.last()?.speaker == some(speaker) {
      found[found.size - 1].until += 1
    } else {
      found.push(Stretch { from: minute, until: minute + 1, speaker })
    }
  }

  found
}

// A minute at which a line begins to be said, by itself or through [time].
pub data Cue { from: Minute, speaker: Speaker }

pub fn cues(wording: Wording) -> List<Cue> {
  var found = List<Cue>(), before = List<Speaker>()
  for minute in 0..minutes_in_day {
    said = wording.lines_at(minute)
    for speaker in said {
      if not before.has(speaker) { found.push(Cue { from: minute, speaker }) }
    }

    before = said
  }

  found
}

// The next minute that says something else, or just the next minute if none does.
pub fn next_change(wording: Wording, minute: Minute) -> Minute {
  said = wording.text_at(minute)
  for ahead in 1..minutes_in_day {
    later = (minute + ahead) % minutes_in_day
    if wording.text_at(later) != said { return later }
  }

  (minute + 1) % minutes_in_day
}
