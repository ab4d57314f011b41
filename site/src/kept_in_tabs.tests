// A kept face stays as it is, whatever another tab was in the middle of or hasn't yet heard.
import json
import random
import test_tabs { BrowserTab, css }
import ./helpers {
  add_span, click_all, click_if_enabled, let_it_grow, open_saved, rows, saved, small_design,
  with_face_kept,
}
import ./rules/design { Design }
import ./rules/wording { Span }

with test_tabs

fn with_names() -> Design {
  var small = small_design()
  small.recipe.names = ["Al"]
  small.recipe.wording.spans = [Span { from: 60, until: 70, saying: "eat" }]
  small
}

test "a tab that hasn't heard of the keeping can't move the letters" {
  set_time_limit(120s)
  tab = open_saved(with_names())
  click_all(tab, ["Regrow", "Undo"])
  let_it_grow(tab)
  (before, kept) = (rows(tab), with_face_kept(with_names()))
  tab.store(:local, "design", json.encode(kept), is_heard: false)
  match each("regrow", "redo", "shape", "name", "example", "phrase") {
    "regrow" => tab.click("Regrow")
    "redo" => tab.click("Redo")
    "shape" => click_all(tab, ["Shape & names", "Heart"])
    "name" => click_all(tab, ["Shape & names", "Remove: Al"])
    "example" => click_all(tab, ["Start from an example", "No hurry", "Replace"])
    else => {
      add_span(tab, "09:00", "09:30", "zoo")
      expect tab.is_visible("At 09:00 this face can't say ZOO. There's no place for ZOO.")
    }
  }

  let_it_grow(tab)
  expect saved(tab) == kept
  expect rows(tab) == before and tab.count(css("#kept")) == 1
}

test "Undo in a tab that hasn't heard of the keeping takes back just that, and Redo restores it" {
  set_time_limit(120s)
  tab = open_saved(with_names())
  tab.click("Regrow")
  let_it_grow(tab)
  regrown = saved(tab)
  tab.store(:local, "design", json.encode(with_face_kept(regrown)), is_heard: false)
  tab.click("Undo")
  expect saved(tab) == regrown
  tab.click("Redo")
  expect saved(tab) == with_face_kept(regrown)
}

test "a face isn't kept, or let go, in place of one that another tab has just made" {
  set_time_limit(120s)
  var other = with_names()
  other.recipe.shape = :heart
  tab = open_saved(with_names())
  tab.click("Stencil")
  tab.store(:local, "design", json.encode(other), is_heard: false)
  tab.click("Keep this face")
  expect saved(tab) == other
  let_it_grow(tab)
  click_all(tab, ["Keep this face", "Let it regrow"])
  tab.store(:local, "design", json.encode(with_face_kept(with_names())))
  tab.click("Let it go")
  expect saved(tab) == with_face_kept(with_names())
}

test "an example that was waiting for an answer doesn't replace the phrases of a kept face" {
  set_time_limit(120s)
  (here, elsewhere) = (open_saved(with_names()), open_saved(with_names()))
  click_all(here, ["Start from an example", "No hurry"])
  click_all(elsewhere, ["Stencil", "Keep this face"])
  here.click("Replace")
  expect saved(here) == with_face_kept(with_names())
}

// Opening two tabs is slow, so this draws a few long sessions in place of many short ones.
test "no letter changes in either tab, whatever is done in them to a kept face" {
  set_time_limit(120s)
  var rng = random.new(each(0..3))
  kept = with_face_kept(with_names())
  tabs = [open_saved(kept), open_saved(kept)]
  before = rows(tabs[0])
  for step in 0..25 {
    tab = tabs[rng.below(2)]
    tab.click("Phrases")
    saying = ["tea", "eat", "t", "a e", "al", "zoo", "[time] [hour]"][rng.below(7)]
    match rng.below(7) {
      0 | 1 => add_span(tab, "10:{step.zero_pad(2)}", "11:00", saying)
      2 => if tab.count(css("#spans li")) > 0 {
        tab.click(css("#spans li:first-child .icon.ghost"))
      }
      3 => click_all(tab, ["Shape & names", ["Berry", "Ocean"][rng.below(2)]])
      4 => tab.reload()
      else => click_if_enabled(tab, ["Undo", "Redo"][rng.below(2)])
    }

    if tab.is_visible("Cancel") { tab.click("Cancel") }
    expect saved(tab).kept == kept.kept
    for seen in tabs {
      expect rows(seen) == before and seen.count(css("#kept")) == 1
    }
  }
}
