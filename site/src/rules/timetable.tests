import ./examples { Example }
import ./wording { Span }

test "a span that another interrupts, or that passes midnight, has several stretches" {
  spans: List<Span> = [
    Span { from: 1380, until: 120, saying: "night" },
    Span { from: 30, until: 40, saying: "snack" },
  ]
  found = stretches(Wording { ..Example.hungry.wording(), spans })
  expect found.map(stretch => (Int(stretch.from), stretch.until, stretch.speaker)) == [
    (0, 30, :span(0)),
    (30, 40, :span(1)),
    (40, 120, :span(0)),
    (120, 1380, :hourly(0)),
    (1380, 1440, :span(0)),
  ]
}

test "an hourly phrase's stretch goes on through a span that says it, and the span's is unbroken" {
  spans: List<Span> = [Span { from: 20, until: 40, saying: "[time] now" }]
  found = stretches(Wording { ..Example.vague.wording(), spans })
  expect found[..4].map(stretch => (Int(stretch.from), stretch.until, stretch.speaker)) == [
    (0, 10, :hourly(2)),
    (10, 35, :hourly(0)),
    (20, 40, :span(0)),
    (35, 52, :hourly(1)),
  ]
}

expect next_change(Example.teatime.wording(), 23 * 60 + 10) == 60
expect next_change(Wording { ..Example.hungry.wording(), spans: [] }, 1439) == 0
