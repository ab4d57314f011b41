// Saving what hasn't been changed changes nothing.
import json
import test_tabs { BrowserTab, css }
import ./helpers {
  add_span, click_all, let_it_grow, open_at, open_saved, refusals, reword, rows, small_design,
}
import ./rules/design { Design, first_design }
import ./rules/wording { Hourly, Span }

with test_tabs

fn save_unchanged(tab: BrowserTab, saying: Str) {
  tab.click("Change {saying}")
  tab.click("Save")
  let_it_grow(tab)
}

test "a line that starts with another keeps its place, the face and Redo" {
  set_time_limit(120s)
  tab = open_at(9, 0)
  add_span(tab, "17:00", "17:10", "it's time")
  click_all(tab, ["Shape & names", "Berry", "Undo", "Phrases"])
  save_unchanged(tab, "it's teatime")
  expect tab.texts(css("#spans .saying"))[4..6] == ["it's teatime", "it's time"]
  expect rows(tab)[0] == "SHOESITSINAO"
  tab.click("Redo")
  expect tab.count(css(".wall .finish-berry")) == 1
}

test "an older clock keeps its rude face, whichever line is saved" {
  set_time_limit(120s)
  var older = first_design()
  older.recipe.wording.spans.insert(5, Span { from: 1020, until: 1030, saying: "it's time" })
  older.recipe.seed = 11
  tab = open_saved(older)
  before = rows(tab)
  expect before[0] == "SHOESITSWWAY"
  sayings = tab.texts(css(".saying"))
  expect sayings.size == 16
  for saying in sayings {
    save_unchanged(tab, saying)
    expect tab.stored(:local, "design") == json.encode(older) and tab.is_disabled("Undo")
  }

  expect rows(tab) == before and tab.is_visible("This face spells FART by accident.")
  tab.reload()
  let_it_grow(tab)
  expect rows(tab) == before
}

// The lines are out of order, share their times or have spaces to trim, as a link's may. The names
// have what would part two names, or be mended or refused, if it were typed today.
fn untidy_design() -> Design {
  var untidy = small_design()
  edit wording = untidy.recipe.wording
  wording.hourly = [Hourly { from: 30, saying: "late" }, Hourly { from: 0, saying: " tea " }]
  wording.spans = [
    Span { from: 600, until: 660, saying: "eat" },
    Span { from: 60, until: 90, saying: "ate" },
    Span { from: 60, until: 70, saying: "[time] at" },
    Span { from: 60, until: 70, saying: "tale" },
  ]
  wording.hour_names[1] = "o‘ne"
  wording.hour_names[2] = "2½"
  untidy.recipe.names = ["Al, Jo", "O‘Neil", "Bo²", "Ivy"]
  untidy
}

test "no line, hour or name changes anything when it's entered as it was" {
  set_time_limit(120s)
  untidy = untidy_design()
  tab = open_saved(untidy)
  click_all(tab, ["Regrow", "Undo"])
  let_it_grow(tab)
  match each("lines", "hours", "names") {
    "lines" => for at in 1..=4 {
      for list in ["spans", "hourly"] {
        line = css("#{list} li:nth-child({at}) .saying")
        if tab.count(line) == 0 { continue }
        tab.click(line)
        tab.click("Save")
        expect_untouched(tab, untidy)
      }
    }
    "hours" => for hour in 1..=12 {
      tab.press_in("Word for {hour}", "enter")
      expect_untouched(tab, untidy)
    }
    else => for name in untidy.recipe.names {
      for key in ["enter", "tab"] {
        tab.click("Shape & names")
        tab.click(name)
        tab.press(key)
        expect_untouched(tab, untidy)
      }
    }
  }

  expect tab.is_disabled("Undo") and not tab.is_disabled("Redo")
}

fn expect_untouched(tab: BrowserTab, saved: Design) {
  expect tab.stored(:local, "design") == json.encode(saved)
  expect tab.count(css("dialog")) == 0 and refusals(tab).is_empty()
}

test "an idle Save doesn't bring back a line that another tab has removed, moved or reworded" {
  set_time_limit(120s)
  tab = open_saved(untidy_design())
  tab.click("Change eat")
  var theirs = untidy_design()
  edit spans = theirs.recipe.wording.spans
  match each("removed", "moved", "reworded") {
    "removed" => _ = spans.remove(0)
    "moved" => spans[0].until = 700
    else => spans[0].saying = "teal"
  }

  tab.store(:local, "design", json.encode(theirs), is_heard: each(true, false))
  tab.click("Save")
  expect_untouched(tab, theirs)
}

test "Save still mends an older line's apostrophe" {
  var older = small_design()
  older.recipe.wording.hourly[0].saying = "geht‘s"
  tab = open_saved(older)
  save_unchanged(tab, "geht‘s")
  expect tab.texts(css(".saying")) == ["geht's"] and not tab.is_disabled("Undo")
}

test "spaces at the ends of a line are no change, but a capital is one" {
  set_time_limit(120s)
  tab = open_at(9, 0)
  reword(tab, "it's teatime", " it's teatime ")
  expect tab.texts(css(".caption time")) == ["17:00"] and tab.is_disabled("Undo")
  reword(tab, "it's teatime", "It's teatime")
  tab.click("Undo")
  expect tab.is_disabled("Undo") and tab.is_visible("Change it's teatime")
}
