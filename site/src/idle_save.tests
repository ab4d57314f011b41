// Saving what hasn't been changed changes nothing.
import json
import test_tabs { BrowserTab, css }
import ./helpers { add_span, let_it_grow, open_at, open_saved, rows }
import ./rules/design { first_design }
import ./rules/wording { Span }

with test_tabs

fn save_unchanged(tab: BrowserTab, saying: Str) {
  tab.click("Change {saying}")
  tab.click("Save")
  let_it_grow(tab)
}

test "a line that starts with another keeps its place, the face and Redo" {
  set_time_limit(120s)
  tab = open_at(9, 0)
  add_span(tab, "17:00", "17:10", "it's time")
  for button in ["Shape & names", "Berry", "Undo", "Phrases"] { tab.click(button) }

  save_unchanged(tab, "it's teatime")
  expect tab.texts(css("#spans .saying"))[4..6] == ["it's teatime", "it's time"]
  expect rows(tab)[0] == "SHOESITSINAO"
  tab.click("Redo")
  expect tab.count(css(".wall .finish-berry")) == 1
}

test "an older clock keeps its rude face, whichever line is saved" {
  set_time_limit(120s)
  var older = first_design()
  older.recipe.wording.spans.insert(5, Span { from: 1020, until: 1030, saying: "it's time" })
  older.recipe.seed = 11
  tab = open_saved(older)
  before = rows(tab)
  expect before[0] == "SHOESITSWWAY"
  sayings = tab.texts(css(".saying"))
  expect sayings.size == 16
  for saying in sayings {
    save_unchanged(tab, saying)
    expect tab.stored(:local, "design") == json.encode(older) and tab.is_disabled("Undo")
  }

  expect rows(tab) == before and tab.is_visible("This face spells FART by accident.")
  tab.reload()
  let_it_grow(tab)
  expect rows(tab) == before
}
