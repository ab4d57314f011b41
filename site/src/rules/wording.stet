// How a household says the time, and which of its phrases belongs to each minute.
import json { Json }
import time { TimeOfDay }
import ./spelling { Phrase }

pub const minutes_in_day = 1440
pub const longest_saying = 60
pub const longest_name = 16
pub const most_spans = 48

pub type Minute = Int where 0 <= it < minutes_in_day
pub type MinutePast = Int where 0 <= it < 60, "Give a minute from 0 to 59."

// A phrase as it's written, which may have blanks for the clock to fill in.
pub type Saying = Text where spelling.has_letter(it) and it.char_count() <= longest_saying
pub type Name = Text where spelling.has_letter(it) and it.char_count() <= longest_name

pub table Blank | mark: Str | meaning: Str {
  hour          | "[hour]"  | "this hour"
  next          | "[next]"  | "the next hour"
  time          | "[time]"  | "the usual phrase"
}

// It's said in every hour, from its minute until the next one begins.
pub data Hourly { from: MinutePast, saying: Saying }
pub Hourly is Json

// It's said once a day, up to but not including `until`, and may run past midnight.
pub data Span { from: Minute, until: Minute, saying: Saying } where from != until
pub Span is Json

pub data Wording {
  hourly: List<Hourly>,
  spans: List<Span>,
  // These begin with twelve, so that an hour's number is its index.
  hour_names: List<Name>,
} where 1 <= hourly.size <= 60 and spans.size <= most_spans and hour_names.size == 12

pub Wording is Json

// No two hourly phrases start at the same minute.
pub spec fn Wording.has_distinct_starts(self) -> Bool {
  every later in 0..@hourly.size {
    every earlier in 0..later { @hourly[earlier].from != @hourly[later].from }
  }
}

// The line of a Wording that speaks at some minute, by its position in its list.
pub type Speaker = span(Int) | hourly(Int)

// The same in every locale, as in 08:05 or 17:00.
pub fn clock_time(minute: Int) -> Text { "{(minute / 60).zero_pad(2)}:{(minute % 60).zero_pad(2)}" }

pub fn time_of(minute: Minute) -> TimeOfDay { TimeOfDay.from_ms_since_midnight(minute * 60_000) }

pub fn minute_of(entered: TimeOfDay?) -> Minute? {
  Minute.of((try entered).ms_since_midnight() / 60_000)
}

pub fn Span.length(self) -> Int {
  claim 0 < result < minutes_in_day and (@from + result) % minutes_in_day == @until

  (@until - @from).floor_mod(minutes_in_day)
}

pub fn Span.covers(self, minute: Minute) -> Bool {
  claim result == ((minute - @from).floor_mod(minutes_in_day) < @length())

  if @from < @until { @from <= minute < @until } else { minute >= @from or minute < @until }
}

// How many minutes ago this phrase last began.
fn Hourly.age(self, minute: Minute) -> Int {
  claim 0 <= result < 60 and (minute - result).floor_mod(60) == @from

  (minute - @from).floor_mod(60)
}

// The shortest span that covers the minute speaks. Where there's none, an hourly phrase does.
pub fn Wording.speaker_at(self, minute: Minute) -> Speaker {
  claim match result {
    :span(at) => 0 <= at < @spans.size and @spans[at].covers(minute) and every other in @spans {
      if other.covers(minute) { @spans[at].length() <= other.length() }
    }
    :hourly(at) => at == @hourly_at(minute) and every span in @spans { not span.covers(minute) }
  }

  // A tie goes to the one that's listed first.
  claim if result is :span(at) {
    every earlier in 0..at {
      if @spans[earlier].covers(minute) { @spans[at].length() < @spans[earlier].length() }
    }
  }

  var shortest: Int? = none
  for at, span in @spans {
    if not span.covers(minute) { continue }
    if shortest is some(best) and @spans[best].length() <= span.length() { continue }
    shortest = at
  }

  if shortest is some(at) { :span(at) } else { :hourly(@hourly_at(minute)) }
}

// The hourly phrase that began most recently, which may have been in the hour before.
fn Wording.hourly_at(self, minute: Minute) -> Int {
  claim 0 <= result < @hourly.size
  claim every other in @hourly { @hourly[result].age(minute) <= other.age(minute) }
  claim every earlier in 0..result { @hourly[earlier].from != @hourly[result].from }

  var latest = 0
  for at, line in @hourly {
    if line.age(minute) < @hourly[latest].age(minute) { latest = at }
  }

  latest
}

// The lines that are said at this minute: the speaker, and any hourly phrase that fills its [time].
pub fn Wording.lines_at(self, minute: Minute) -> List<Speaker> {
  speaker = @speaker_at(minute)
  if speaker is :span(at) and @with_hours(@spans[at].saying, minute).contains(Blank.time.mark) {
    return [speaker, :hourly(@hourly_at(minute))]
  }

  [speaker]
}

// What's said at this minute, with its blanks filled in.
pub fn Wording.text_at(self, minute: Minute) -> Text {
  spec usual = @hourly[@hourly_at(minute)]
  spec this_hour = minute / 60
  spec hour_it_began = if usual.from <= minute % 60 { this_hour } else { (this_hour + 23) % 24 }
  spec usual_text = @said_in_hour(usual.saying, hour_it_began)
  claim result == match @speaker_at(minute) {
    :hourly(_) => usual_text
    :span(at) => @said_in_hour(@spans[at].saying, this_hour).replace("[time]", usual_text)
  }

  match @speaker_at(minute) {
    :hourly(_) => @usual_text_at(minute)
    :span(at) => @filled_in(@spans[at].saying, minute)
  }
}

spec fn Wording.said_in_hour(self, saying: Str, hour: Int) -> Text {
  require 0 <= hour < 24

  saying.replace("[hour]", @hour_names[hour % 12]).replace("[next]", @hour_names[(hour + 1) % 12])
}

// Outside the special times, the words only change as a phrase begins. So they never jump an hour
// ahead just because the hour, or the day, has turned.
pub proof fn an_hourly_phrase_keeps_its_words(wording: Wording, minute: Minute, next: Minute) {
  require next == (minute + 1) % minutes_in_day
  require every span in wording.spans { not span.covers(minute) and not span.covers(next) }
  require every line in wording.hourly { line.from != next % 60 }
  claim wording.text_at(next) == wording.text_at(minute)
}

pub fn Wording.filled_in(self, saying: Str, minute: Minute) -> Text {
  @with_hours(saying, minute).replace(Blank.time.mark, @usual_text_at(minute))
}

// A phrase keeps the hour that it began in, so "[next] o'clock" from :58 is still right at :01.
fn Wording.usual_text_at(self, minute: Minute) -> Text {
  line = @hourly[@hourly_at(minute)]
  @with_hours(line.saying, minute - line.age(minute))
}

fn Wording.with_hours(self, saying: Str, minute: Int) -> Text {
  hour = minute.floor_div(60)
  saying
    .replace(Blank.hour.mark, @hour_names[hour.floor_mod(12)])
    .replace(Blank.next.mark, @hour_names[(hour + 1).floor_mod(12)])
}

// The phrase for each minute, from midnight on.
pub fn Wording.day(self) -> List<Phrase> {
  claim result.size == minutes_in_day
  claim every minute in 0..minutes_in_day { result[minute] == spelling.phrase_of(@text_at(minute)) }

  List.filled_by(minutes_in_day, minute => spelling.phrase_of(@text_at(minute)))
}
