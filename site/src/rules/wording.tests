import ./examples

fn household(take spans: List<Span>) -> Wording {
  Wording {
    hourly: [
      Hourly { from: 58, saying: "[next] o'clock" },
      Hourly { from: 3, saying: "past [hour]" },
      Hourly { from: 40, saying: "nearly [next]" },
    ],
    spans,
    hour_names: examples.english_hours,
  }
}

test "an hourly phrase lasts until the next begins, whatever order they're listed in" {
  wording = household([])
  expect wording.text_at(16 * 60 + 3) == "past four"
  expect wording.text_at(16 * 60 + 39) == "past four"
  expect wording.text_at(16 * 60 + 40) == "nearly five"
  expect wording.text_at(12 * 60 + 40) == "nearly one"
}

test "a phrase that runs over the hour, or over midnight, keeps its words" {
  wording = household([])
  expect wording.text_at(each(238, 239, 240, 242)) == "four o'clock"
  expect wording.text_at(each(1438, 1439, 0, 2)) == "twelve o'clock"
}

test "a span speaks from its first minute, and not at its last" {
  wording = household([Span { from: 22 * 60, until: 6 * 60 + 5, saying: "bed" }])
  expect wording.text_at(22 * 60 - 1) == "ten o'clock"
  expect wording.text_at(each(22 * 60, 0, 6 * 60 + 4)) == "bed"
  expect wording.text_at(6 * 60 + 5) == "past six"
}

test "the shorter span wins, and the one that's listed first wins a tie" {
  wording = household([
    Span { from: 1400, until: 100, saying: "long" },
    Span { from: 10, until: 30, saying: "first" },
    Span { from: 20, until: 40, saying: "second" },
  ])
  said = [9, 10, 29, 30, 40].map(minute => wording.text_at(minute))
  expect said == ["long", "first", "first", "second", "long"]
}

test "a span's blanks follow the clock" {
  wording = household([Span { from: 360, until: 720, saying: "[time], [hour] to [next]" }])
  expect wording.text_at(370) == "past six, six to seven"
  expect wording.text_at(705) == "nearly twelve, eleven to twelve"
}

test "every example says something all day, and each of its lines gets a turn" {
  wording = each(examples.Example.all).wording()
  expect wording.day().all(phrase => not phrase.is_empty())
  speakers = Set.of(List.filled_by(minutes_in_day, minute => wording.speaker_at(minute)))
  expect speakers.size == wording.hourly.size + wording.spans.size
}

// The proof of the search starts from this, and a link can hold any text that these types allow.
test "any saying has a word once it's filled in, and any name has a letter" (
  usual: Saying,
  special: Saying,
  name: Name,
) {
  set_time_limit(120s)
  wording = Wording {
    hourly: [Hourly { from: 0, saying: usual }],
    spans: [Span { from: 0, until: 1, saying: special }],
    hour_names: List.filled(12, name),
  }

  for minute in [0, 1] {
    expect not spelling.phrase_of(wording.text_at(minute)).is_empty()
  }

  expect not spelling.letters_of(name).is_empty()
}
