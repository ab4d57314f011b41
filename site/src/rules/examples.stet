// Households to start from.
import ./wording { Hourly, Name, Span, Wording }

pub table Example | title: Str          | sample: Str {
  teatime         | "The teatime house" | "it's nearly teatime"
  station         | "The station clock" | "it is twenty five to five"
  vague           | "No hurry"          | "four ish"
  hungry          | "Always hungry"     | "time for second breakfast"
  german          | "Bei Oma"           | "es ist kurz vor fünf"
}

pub fn Example.wording(self) -> Wording {
  match self {
    :teatime => teatime
    :station => station
    :vague => vague
    :hungry => hungry
    :german => german
  }
}

pub const english_hours = names("twelve one two three four five six seven eight nine ten eleven")

const teatime = Wording {
  hourly: [
    hourly(3, "it's a bit past [hour]"),
    hourly(12, "it's quarter past [hour]"),
    hourly(20, "it's nearly half past [hour]"),
    hourly(28, "it's half past [hour]"),
    hourly(35, "it's gone half past [hour]"),
    hourly(42, "it's quarter to [next]"),
    hourly(50, "it's nearly [next]"),
    hourly(58, "it's [next] o'clock"),
  ],
  spans: [
    span(5_00, 6_30, "it's far too early"),
    span(8_10, 8_25, "shoes on now"),
    span(12_30, 13_00, "it's time to eat"),
    span(16_40, 17_00, "it's nearly teatime"),
    span(17_00, 17_40, "it's teatime"),
    span(19_30, 20_00, "it's nearly bedtime"),
    span(23_00, 1_00, "it's way past bedtime"),
  ],
  hour_names: english_hours,
}

const station = Wording {
  hourly: [
    hourly(0, "it is [hour] o'clock"),
    hourly(5, "it is five past [hour]"),
    hourly(10, "it is ten past [hour]"),
    hourly(15, "it is a quarter past [hour]"),
    hourly(20, "it is twenty past [hour]"),
    hourly(25, "it is twenty five past [hour]"),
    hourly(30, "it is half past [hour]"),
    hourly(35, "it is twenty five to [next]"),
    hourly(40, "it is twenty to [next]"),
    hourly(45, "it is a quarter to [next]"),
    hourly(50, "it is ten to [next]"),
    hourly(55, "it is five to [next]"),
  ],
  spans: [],
  hour_names: english_hours,
}

const vague = Wording {
  hourly: [hourly(10, "gone [hour]"), hourly(35, "not yet [next]"), hourly(52, "[next] ish")],
  spans: [span(11_52, 12_10, "noon ish")],
  hour_names: english_hours,
}

const hungry = Wording {
  hourly: [hourly(0, "time for a snack")],
  spans: [
    span(6_30, 7_00, "nearly breakfast"),
    span(7_00, 8_00, "time for breakfast"),
    span(9_00, 10_00, "time for second breakfast"),
    span(11_00, 11_30, "time for elevenses"),
    span(11_30, 13_00, "is it lunch yet"),
    span(13_00, 14_00, "lunch at last"),
    span(15_30, 16_00, "nearly time for tea"),
    span(16_00, 17_00, "tea and cake"),
    span(17_00, 18_30, "is it dinner yet"),
    span(18_30, 19_30, "dinner at last"),
    span(21_00, 22_00, "time for supper"),
    span(22_00, 6_30, "dreaming of cake"),
  ],
  hour_names: english_hours,
}

const german = Wording {
  hourly: [
    hourly(3, "es ist kurz nach [hour]"),
    hourly(11, "es ist viertel nach [hour]"),
    hourly(20, "es ist gleich halb [next]"),
    hourly(28, "es ist halb [next]"),
    hourly(34, "es ist kurz nach halb [next]"),
    hourly(41, "es ist viertel vor [next]"),
    hourly(50, "es ist kurz vor [next]"),
    hourly(58, "es ist [next]"),
  ],
  spans: [span(15_00, 16_00, "es ist Zeit für Kuchen"), span(22_30, 5_30, "gute Nacht")],
  hour_names: names("zwölf eins zwei drei vier fünf sechs sieben acht neun zehn elf"),
}

fn hourly(from: Int, saying: Str) -> Hourly { Hourly { from, saying } }

// The times are written as on a 24-hour clock, so 16_40 is twenty to five.
fn span(from: Int, until: Int, saying: Str) -> Span {
  Span { from: from / 100 * 60 + from % 100, until: until / 100 * 60 + until % 100, saying }
}

fn names(text: Str) -> List<Name> { text.split(' ').list().map(name => Name(name)) }
