import ./examples { Example }

expect read_hourly(" 07 ", " gone [hour] ") == :hourly(Hourly { from: 7, saying: "gone [hour]" })

expect read_hourly(each("", "60", "-1", "ten"), "gone") fails Mistake {
  message: "Give a minute from 0 to 59.",
}

expect read_hourly("5", each("[time]", "[Hour]", "[hour")) fails Mistake {
  message: "Square brackets are only for [hour] or [next].",
}

expect read_span(0, none, "tea") fails Mistake { message: "Give both times." }
expect read_span(5, 5, "tea") fails Mistake { message: "It can't start and end at the same time." }
expect read_span(5, 6, " ?! ") fails Mistake { message: "Write at least one word." }
expect read_span(5, 6, "é".repeat(61)) fails Mistake { message: "Keep it to 60 characters." }
expect read_span(5, 6, "é".repeat(60)) is :span(_)

test "a line may keep its own time, but not take another's" {
  vague = Example.vague.wording()
  gone = read_hourly("10", "gone [hour]")
  expect with_line(vague, read_hourly("10", "past"), gone).hourly[0].saying == "past"
  expect with_line(vague, read_hourly("40", "past"), gone).hourly.map(line => Int(line.from))
    == [35, 40, 52]
  expect with_line(vague, read_hourly("35", "past"), gone) fails Mistake { .. }
  expect with_line(vague, read_span(712, 730, "lunch"), none) fails Mistake { .. }
}

test "a full list of spans can be changed, but not added to" {
  var full = Example.station.wording()
  for from in 0..48 { full = with_line(full, read_span(from, 100, "tea"), none) }

  expect with_line(full, read_span(50, 100, "tea"), none) fails Mistake { .. }
  expect with_line(full, read_span(50, 100, "tea"), read_span(0, 100, "tea")).spans.size == 48
}

test "the last hourly phrase can't be removed" {
  hungry = Example.hungry.wording()
  expect without_line(hungry, :hourly(hungry.hourly[0])) == hungry
}

test "an hourly line is seen in the first hour that no span has taken" {
  teatime = Example.teatime.wording()
  nearly = read_hourly("50", "it's nearly [next]")
  seen = [15, 16, 23].map(
    hour => time_to_see(teatime, timetable.stretches(teatime), nearly, hour * 60 + 55)
  )
  expect seen == [some(15 * 60 + 50), some(17 * 60 + 50), some(60 + 50)]
}
