import random
import ./by_hand { day_of }
import ./examples { Example }

expect read_hourly(" 07 ", " gone [hour] ") == :hourly(Hourly { from: 7, saying: "gone [hour]" })

expect read_hourly(each("", "60", "-1", "ten"), "gone") fails Refusal {
  message: "Give a minute from 0 to 59.",
}

expect read_hourly("5", each("[time]", "[Hour]", "[hour")) fails Refusal {
  message: "Square brackets are only for [hour] or [next].",
}

expect read_span(0, none, "tea") fails Refusal { message: "Give both times." }
expect read_span(5, 5, "tea") fails Refusal { message: "It can't start and end at the same time." }
expect read_span(5, 6, " ?! ") fails Refusal { message: "Write at least one word." }
expect read_span(5, 6, "é".repeat(61)) fails Refusal { message: "Keep it to 60 characters." }
expect read_span(5, 6, "é".repeat(60)) is :span(_)

test "a line may keep its own time, but not take another's" {
  vague = Example.vague.wording()
  gone = read_hourly("10", "gone [hour]")
  expect with_line(vague, :changed(gone, read_hourly("10", "past"))).hourly[0].saying == "past"
  expect with_line(vague, :changed(gone, read_hourly("40", "past"))).hourly
      .map(line => Int(line.from))
    == [35, 40, 52]
  expect with_line(vague, :changed(gone, read_hourly("35", "past"))) fails Refusal { .. }
  expect with_line(vague, :added(read_span(712, 730, "lunch"))) fails Refusal { .. }
}

test "a full list of spans can be changed, but not added to" {
  var full = Example.station.wording()
  for from in 0..48 { full = with_line(full, :added(read_span(from, 100, "tea"))) }

  expect with_line(full, :added(read_span(50, 100, "tea"))) fails Refusal { .. }
  expect with_line(full, :changed(read_span(0, 100, "tea"), read_span(50, 100, "tea"))).spans.size
    == 48
}

test "the last hourly phrase can't be removed" {
  hungry = Example.hungry.wording()
  expect without_line(hungry, :hourly(hungry.hourly[0])) == hungry
}

test "an hourly line is seen in the first hour that no span has taken" {
  teatime = Example.teatime.wording()
  nearly = read_hourly("50", "it's nearly [next]")
  seen = [15, 16, 23].map(
    hour => time_to_see(teatime, timetable.stretches(teatime), nearly, hour * 60 + 55)
  )
  expect seen == [some(15 * 60 + 50), some(17 * 60 + 50), some(60 + 50)]
}

// The special times follow each other round the day, with the odd gap and some short ones on top.
fn crowded_day(seed: u32) -> Wording {
  var rng = random.new(seed)
  var crowded = Example.vague.wording()
  sayings: List<Text> = ["busy", "busy at [hour]", "time", "[time] now", "so[time][time]"]
  starts = Set.of(List.filled_by(5, _ => rng.below(2) * 720 + rng.below(90))).keys().sorted()
  for at, from in starts {
    until = (starts[(at + 1) % starts.size] + [0, 0, 1439, 5][rng.below(4)]) % 1440
    crowded = with_line(crowded, :added(read_span(from, until, sayings[rng.below(5)]))) catch _ {
      continue
    }
  }

  crowded
}

// The minutes at which the clock would say something else, if this line did.
fn minutes_that_need(wording: Wording, speaker: Speaker) -> List<Int> {
  var other = wording
  match speaker {
    :hourly(at) => other.hourly[at].saying = "other"
    :span(at) => other.spans[at].saying = "other"
  }

  (day, other_day) = (day_of(wording), day_of(other))
  List.filled_by(1440, minute => minute).filter(minute => day[minute] != other_day[minute])
}

test "a line can be seen just if its words matter at some minute, and is seen at such a minute" {
  set_time_limit(120s)
  wording = crowded_day(u32(each(0..40)))
  stretches = timetable.stretches(wording)
  speakers = List.filled_by(wording.hourly.size, at => Speaker.hourly(at))
    + List.filled_by(wording.spans.size, at => Speaker.span(at))
  for speaker in speakers {
    needed = minutes_that_need(wording, speaker)
    expect stretches.any(stretch => stretch.speaker == speaker) == not needed.is_empty()
    for near in [0, 30, 730, 1439] {
      seen = time_to_see(wording, stretches, line_of(wording, speaker), near)
      expect if seen is some(minute) { needed.has(minute) } else { needed.is_empty() }
    }
  }
}
