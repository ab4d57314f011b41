// A line while it's being written in the dialog, and what saving it comes to.
import time { TimeOfDay }
import ./lines { Line, Revision }
import ./wording { minute_of, time_of }

pub type Subject = new_hourly | new_span | existing(Line)

pub fn Subject.is_hourly(self) -> Bool { self is :new_hourly | :existing(:hourly(_)) }

// What's in the fields. An hourly phrase has a minute, and a span has the two times.
pub data Draft {
  saying: Text = "",
  minute: Text = "",
  from: TimeOfDay? = none,
  until: TimeOfDay? = none,
}

pub fn first_draft(subject: Subject) -> Draft {
  match subject {
    :new_hourly | :new_span => Draft {}
    :existing(:hourly(line)) => Draft { saying: line.saying, minute: "{line.from}" }
    :existing(:span(line)) => Draft {
      saying: line.saying,
      from: time_of(line.from),
      until: time_of(line.until),
    }
  }
}

// This alone decides whether a line has been changed. Fails with a Refusal if the draft is no line.
pub fn read_revision(subject: Subject, draft: Draft) -> Revision {
  claim if subject is :existing(before) and read_line(subject, draft) succeeds {
    if read_line(subject, draft) == before { succeeds and result == :unchanged(before) }
  }

  line = read_line(subject, draft)
  :existing(before) = subject else return :added(line)

  // Reading trims a line and mends its apostrophes, even if nobody has touched it. Only the mending
  // counts as a change.
  is_only_trimmed = draft == first_draft(subject) and line.saying() == draft.saying.trim()
  if line == before or is_only_trimmed { :unchanged(before) } else { :changed(before, line) }
}

fn read_line(subject: Subject, draft: Draft) -> Line {
  if subject.is_hourly() {
    lines.read_hourly(draft.minute, draft.saying)
  } else {
    lines.read_span(minute_of(draft.from), minute_of(draft.until), draft.saying)
  }
}
