import test_tabs { css }
import ../helpers { add_span, enter, let_it_grow, lit, open_at }

with test_tabs

test "a new special time is listed in order, and the clock turns to it" {
  tab = open_at(9, 0)
  add_span(tab, "07:00", "07:20", "Walk the dog!")
  expect lit(tab) == "WALK THE DOG"
  expect tab.texts(css("#spans .when"))[..3] == ["05:00 – 06:30", "07:00 – 07:20", "08:10 – 08:25"]
  expect tab.texts(css(".speaking .saying")) == ["Walk the dog!"]
  tab.type("Time of day", "440")
  expect lit(tab) == "ITS NEARLY HALF PAST SEVEN"
}

test "a new hourly phrase has its blank filled in" {
  tab = open_at(9, 0)
  tab.click("Add an hourly phrase")
  tab.type("What you say", "as good as")
  tab.click("Add [next], for the next hour")
  expect tab.texts(css(".sample")) == ["AS GOOD AS TEN"]
  tab.type("From this many minutes past", "55")
  tab.press("enter")
  let_it_grow(tab)
  expect lit(tab) == "AS GOOD AS TEN"
  expect tab.texts(css(".speaking .plain")) == [":55", "as good as [next]"]
}

test "changing a line replaces it, and keeps its times" {
  tab = open_at(9, 0)
  tab.click("Change shoes on now")
  tab.type("What you say", "[time], hurry")
  tab.click("Save")
  let_it_grow(tab)
  expect lit(tab) == "ITS A BIT PAST EIGHT HURRY"
  expect tab.texts(css(".speaking .when")) == ["08:10 – 08:25"]
  expect tab.count(css("#spans li")) == 7
}

test "a refusal in the dialog keeps what was typed, and Cancel forgets it" {
  tab = open_at(9, 0)
  tab.click("Add an hourly phrase")
  tab.type("What you say", "soon")
  tab.click("Save")
  expect tab.is_visible("Give a minute from 0 to 59.")
  tab.type("From this many minutes past", "50")
  tab.click("Save")
  expect tab.is_visible("“it's nearly [next]” already starts at that minute.")
  expect tab.value("What you say") == "soon"
  tab.click("Cancel")
  expect tab.is_disabled("Undo")
  tab.click("Add a special time")
  expect tab.value("What you say") == ""
}

test "the hourly phrases take over from a special time that's removed" {
  tab = open_at(9, 0)
  tab.click("Show 17:00 – 17:40")
  expect lit(tab) == "ITS TEATIME"
  tab.click("Remove it's teatime")
  let_it_grow(tab)
  expect lit(tab) == "ITS FIVE OCLOCK"
}

test "a line that shorter ones cover completely says so" {
  tab = open_at(9, 0)
  expect not tab.is_visible("Never shows")
  add_span(tab, "16:40", "17:40", "cake")
  expect tab.texts(css("li:has(.badge) .saying")) == ["cake"]
  expect tab.is_visible("Never shows")
}

test "words that fit no grid get an explanation, and Undo brings the clock back" {
  tab = open_at(9, 0)
  add_span(tab, "09:00", "09:30", "z".repeat(41))
  expect tab.has_text(css(".wall"), "These words didn't fit in a grid 40 letters wide.")
  tab.click("Undo")
  let_it_grow(tab)
  expect lit(tab) == "ITS NINE OCLOCK"
}

test "a change goes to the right line after another tab has removed the one above it" {
  set_time_limit(120s)
  (first, second) = (open_at(9, 0), open_at(9, 0))
  first.click("Change shoes on now")
  first.type("What you say", "boots on")
  second.click("Remove it's far too early")
  first.click("Save")
  expect second.texts(css("#spans .saying"))[..2] == ["boots on", "it's time to eat"]
}

test "an hour can be renamed, but not to nothing" {
  tab = open_at(11, 55)
  enter(tab, :hour(12), "high noon")
  let_it_grow(tab)
  expect lit(tab) == "ITS NEARLY HIGH NOON"
  enter(tab, :hour(12), "")
  expect tab.is_visible("A name needs at least one letter.")
  expect tab.value("Word for 12") == "high noon"
}

test "an example replaces another at once, but asks before it replaces a person's own phrases" {
  tab = open_at(16, 55)
  tab.click("Start from an example")
  tab.click("Bei Oma")
  let_it_grow(tab)
  expect lit(tab) == "ES IST KURZ VOR FÜNF"
  tab.click("Remove gute Nacht")
  tab.click("Start from an example")
  tab.click("The station clock")
  tab.click("Cancel")
  expect tab.texts(css("#spans .saying")) == ["es ist Zeit für Kuchen"]
  tab.click("Start from an example")
  tab.click("The station clock")
  tab.click("Replace")
  expect tab.is_visible("There are none yet. When is teatime?")
}

test "hourly phrases can be changed, and removed down to the last" {
  tab = open_at(9, 0)
  tab.click("Start from an example")
  tab.click("No hurry")
  tab.click("Change gone [hour]")
  tab.type("What you say", "after [hour]")
  tab.click("Save")
  tab.click("Remove not yet [next]")
  expect tab.is_visible("Remove after [hour]")
  tab.click("Remove [next] ish")
  expect tab.texts(css("#hourly .plain")) == [":10", "after [hour]"]
  expect not tab.is_visible("Remove after [hour]")
}

test "an apostrophe that curls the other way doesn't split a word" {
  tab = open_at(9, 0)
  add_span(tab, "07:00", "07:20", "los geht‘s")
  expect lit(tab) == "LOS GEHTS"
}

test "any mark that's typed for an apostrophe is dropped, wherever words are written" {
  set_time_limit(120s)
  nine = "ni'’ʼ‘‛´`′＇ne"
  tab = open_at(9, 0)
  match each("special time", "hourly phrase", "hour's name") {
    "special time" => add_span(tab, "09:00", "09:01", "it's {nine} o'clock")
    "hourly phrase" => {
      tab.click("Change it's [next] o'clock")
      tab.type("What you say", "it's {nine} o'clock")
      expect tab.texts(css(".sample")) == ["ITS NINE OCLOCK"]
      tab.click("Save")
    }
    else => enter(tab, :hour(9), nine)
  }

  let_it_grow(tab)
  expect lit(tab) == "ITS NINE OCLOCK"
}

test "hourly phrases that show all day through [time] aren't marked, and can be shown" {
  set_time_limit(120s)
  tab = open_at(9, 0)
  add_span(tab, "00:00", "12:00", "[time] in the morning")
  add_span(tab, "12:00", "00:00", "[time] in the afternoon")
  expect not tab.is_visible("Never shows")
  tab.click("Show :12")
  expect lit(tab) == "ITS QUARTER PAST TWELVE IN THE AFTERNOON"
}

test "only the hourly phrases that [time] never reaches are marked" {
  set_time_limit(120s)
  tab = open_at(9, 0)
  add_span(tab, "09:00", "09:15", "[time] in the morning")
  add_span(tab, "09:15", "09:00", "busy")
  expect tab.texts(css("li:has(.badge) .when")) == [":20", ":28", ":35", ":42", ":50"]
  expect tab.is_disabled("Show :20")
  for (line, time, phrase) in [
    (":12", "09:12", "ITS QUARTER PAST NINE"),
    (":58", "09:00", "ITS NINE OCLOCK"),
    (":03", "09:03", "ITS A BIT PAST NINE"),
  ] {
    tab.click("Show {line}")
    expect tab.texts(css(".caption time")) == [time] and lit(tab) == "{phrase} IN THE MORNING"
  }
}
