// Adding, changing and removing the lines of a wording.
import ./entries { Refusal }
import ./timetable { Stretch }
import ./wording { Hourly, Minute, MinutePast, Span, Speaker, Wording, most_spans }

// A line is named by what it holds and not by its position, which another tab could change.
pub type Line = hourly(Hourly) | span(Span)

pub fn read_hourly(minute: Str, saying: Str) -> Line {
  from = MinutePast.of(minute.trim().to_int() else -1)
    else fail Refusal { message: "Give a minute from 0 to 59." }
  :hourly(Hourly { from, saying: entries.read_saying(saying, entries.hourly_blanks) })
}

pub fn read_span(start: Minute?, end: Minute?, saying: Str) -> Line {
  (some(from), some(until)) = (start, end) else fail Refusal { message: "Give both times." }
  if from == until {
    fail Refusal { message: "It can't start and end at the same time." }
  }

  :span(Span { from, until, saying: entries.read_saying(saying, entries.span_blanks) })
}

pub fn Line.saying(self) -> Text {
  match self {
    :hourly(hourly) => hourly.saying
    :span(span) => span.saying
  }
}

// What pressing Save does to a line. drafts.stet decides which of these it is.
pub type Revision = added(Line) | changed(before: Line, after: Line) | unchanged(Line)

pub fn Revision.line(self) -> Line {
  match self {
    :added(line) | :changed(_, line) | :unchanged(line) => line
  }
}

// Puts the line in, in order of time, and takes out the one that it replaces.
pub fn with_line(wording: Wording, revision: Revision) -> Wording {
  // A line that's saved as it was changes nothing, whatever has become of the wording meanwhile.
  claim if revision is :unchanged(_) { succeeds and result == wording }

  // A design without this wouldn't open again.
  claim if succeeds and wording.has_distinct_starts() { result.has_distinct_starts() }

  replaced: Line? = match revision {
    :added(_) => none
    :changed(before, _) => before
    :unchanged(_) => return wording
  }

  var hourly = wording.hourly.filter(other => replaced != some(:hourly(other)))
  var spans = wording.spans.filter(other => replaced != some(:span(other)))
  match revision.line() {
    :hourly(added) => {
      if rival_of(added, hourly) is some(rival) {
        fail Refusal { message: "“{rival.saying}” already starts at that minute." }
      }

      hourly.push(added)
      hourly.sort_by(other => other.from)
    }
    :span(added) => {
      if spans.first_where(other => (other.from, other.until) == (added.from, added.until))
          is some(rival) {
        fail Refusal { message: "“{rival.saying}” already has just those times." }
      }

      if spans.size == most_spans {
        fail Refusal { message: "A clock can have {most_spans} special times." }
      }

      spans.push(added)
      spans.sort_by(other => other.from)
    }
  }

  Wording { ..wording, hourly, spans }
}

fn rival_of(line: Hourly, others: [Hourly]) -> read Hourly? {
  others.first_where(other => other.from == line.from)
}

// A link's hourly phrases weren't typed in, so this holds them to what `read_hourly` asks of their
// brackets, and `with_line` of their minutes. Characters that are refused today don't count, since
// an older design may have them.
pub fn has_sound_hourly_phrases(wording: Wording) -> Bool {
  claim if result { wording.has_distinct_starts() }

  for at, line in wording.hourly {
    if entries.has_stray_bracket(line.saying, entries.hourly_blanks) { return false }
    if rival_of(line, wording.hourly[..at]) is not none { return false }
  }

  true
}

// The last hourly phrase stays, since it's what covers the minutes that no span does.
pub fn without_line(take wording: Wording, line: Line) -> Wording {
  claim if old wording.has_distinct_starts() { result.has_distinct_starts() }

  hourly = wording.hourly.filter(other => line != :hourly(other))
  if hourly.is_empty() { return wording }
  Wording { ..wording, hourly, spans: wording.spans.filter(other => line != :span(other)) }
}

pub fn line_of(wording: Wording, speaker: Speaker) -> Line {
  match speaker {
    :hourly(at) => :hourly(wording.hourly[at])
    :span(at) => :span(wording.spans[at])
  }
}

// A minute at which the line is said, close to `near` if it's hourly. It's none if no minute says
// it.
pub fn time_to_see(wording: Wording, stretches: [Stretch], line: Line, near: Minute) -> Minute? {
  start = match line {
    :hourly(hourly) => near / 60 * 60 + hourly.from
    :span(span) => span.from
  }

  own = stretches.filter(stretch => line_of(wording, stretch.speaker) == line)
  own.min_by(stretch => (stretch.from < start, stretch.from))?.from
}
