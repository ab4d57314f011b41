// What a clock should say, and what its lighting plan does say, worked out as a person would.
import csv
import ./face { Grid }
import ./spelling { Letter, Phrase }
import ./wording { Span, Wording }

// Watches a clock from eleven the night before, and notes each phrase as it begins.
pub fn day_of(wording: Wording) -> List<Phrase> {
  specials = special_sayings(wording.spans)
  var day = List<Phrase>(), usual = ""
  for hour in -1..24 {
    for minute in 0..60 {
      if wording.hourly.first_where(line => line.from == minute) is some(line) {
        usual = filled(line.saying, wording, hour, "")
      }

      if hour < 0 { continue }
      special = specials[hour * 60 + minute]
      day.push(spelling.phrase_of(filled(special else "[time]", wording, hour, usual)))
    }
  }

  day
}

// Paints the spans onto the day, with the shortest, and then the first listed, on top.
fn special_sayings(spans: [Span]) -> List<Text?> {
  var sayings = List<Text?>.filled(1440, none)
  for span in spans.sorted_by(span => minutes_of(span).size).reversed() {
    for minute in minutes_of(span) { sayings[minute] = span.saying }
  }

  sayings
}

fn minutes_of(span: Span) -> List<Int> {
  var minutes = List<Int>(), minute: Int = span.from
  while minute != span.until {
    minutes.push(minute)
    minute = (minute + 1) % 1440
  }

  minutes
}

fn filled(saying: Str, wording: Wording, hour: Int, usual: Str) -> Text {
  var text = ""
  for part in saying.split('[') {
    text.add(match part.cut(']') {
      ("hour", some(rest)) => "{wording.hour_names[(hour + 12) % 12]}{rest}"
      ("next", some(rest)) => "{wording.hour_names[(hour + 13) % 12]}{rest}"
      ("time", some(rest)) => "{usual}{rest}"
      else => "{part}"
    })
  }

  text
}

// What a clock would show at each minute, if it were wired from this plan. Its maker has only the
// cut face, and so counts the rows and letters that are there.
pub fn day_wired_from(plan: Str, grid: Grid) -> List<Phrase> {
  rows = grid.rows.map(cells => cells.filter_map(cell => cell)).filter(row => not row.is_empty())
  lines = csv.rows(plan, ',')
  expect lines[0] == ["from", "phrase", "letters"]
  var day = List<Phrase>(), lit = List<List<Letter>>(), next = 1
  for hour in 0..24 {
    for minute in 0..60 {
      if lines.get(next) is some([from, phrase, places])
          and from == "{hour.zero_pad(2)}:{minute.zero_pad(2)}" {
        changed = letters_at(places, rows)
        expect changed != lit and spelling.text_of(changed) == phrase
        lit = changed
        next += 1
      }

      day.push(lit)
    }
  }

  expect next == lines.size
  day
}

// Reads places such as "R1L1-L3 R2L4-L6", which have to be in order and to have a letter between.
fn letters_at(places: Str, rows: [List<Letter>]) -> Phrase {
  var words = List<List<Letter>>(), dark = (0, 0)
  for place in places.split(' ') {
    numbers = place.replace("R", "").replace("-", "").split('L').list().map(part => part.to_int())
    [some(row), some(first), some(last)] = numbers else panic("it isn't a place")
    expect (row, first) > dark
    dark = (row, last + 1)
    words.push(rows[row - 1][first - 1..last])
  }

  words
}
