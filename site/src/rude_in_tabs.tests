// Passing over takes a while, and the person, or another tab, may not wait for it.
import json
import random
import test_tabs { BrowserTab, becomes_true, css, wait }
import ./helpers {
  click_all, click_if_enabled, enter, let_it_grow, link_from, open_at, open_saved, rows, rows_of,
  saved, small_design, with_face_kept,
}
import ./rules/design { Design, Finish }
import ./rules/wording { Hourly }

with test_tabs

// Seeds 0, 3, 4, 5 and 6 give this a clean face, and 1 and 2 a rude one.
fn risky(seed: u32, finish: Finish = :ink) -> Design {
  var small = small_design()
  sayings: List<Text> = ["xfar", "arty", "tit", "its"]
  small.recipe.wording.hourly = List.filled_by(4, at => Hourly { from: at, saying: sayings[at] })
  small.recipe.seed = seed
  small.finish = finish
  small
}

fn is_warning(tab: BrowserTab) -> Bool { tab.count(css("#rude")) == 1 }

fn expect_face(tab: BrowserTab, wanted: Design, is_rude: Bool = false) {
  let_it_grow(tab)
  expect rows(tab) == rows_of(wanted) and is_warning(tab) == is_rude
}

// The workshop, just after a press of Regrow that will pass over two faces.
fn open_regrowing() -> BrowserTab {
  tab = open_saved(risky(0))
  tab.click("Regrow")
  expect tab.count(css(".growing")) == 1
  tab
}

test "an older design keeps its rude face until a new one is asked for, and Undo brings it back" {
  set_time_limit(120s)
  tab = open_saved(risky(1))
  expect not (tab.stored(:local, "design") else "").contains("is_new")
  expect_face(tab, risky(1), is_rude: true)
  click_all(tab, ["Change tit", "Save", "Shape & names", "Square", "Berry"])
  expect_face(tab, risky(1), is_rude: true)

  // It's still on show while the next one grows.
  tab.click("Regrow")
  expect rows(tab) == rows_of(risky(1)) and is_warning(tab)
  expect_face(tab, risky(3))
  tab.click("Undo")
  expect_face(tab, risky(1), is_rude: true)
  expect saved(tab) == risky(1, finish: :berry)
}

test "an older link keeps its rude face, and only a copy in the workshop says so" {
  set_time_limit(120s)
  tab = open_at(9, 0, address: "/#clock={risky(1).code()}")
  expect becomes_true(5s, () => rows(tab, ".big-clock") == rows_of(risky(1)))
  expect not is_warning(tab)
  tab.click("Edit a copy")
  expect_face(tab, risky(1), is_rude: true)
}

test "a rude face can be kept, and is passed over once it's let go" {
  set_time_limit(120s)
  tab = open_saved(risky(1))
  click_all(tab, ["Stencil", "Keep this face", "Phrases"])
  expect_face(tab, risky(1), is_rude: true)
  click_all(tab, ["Stencil", "Let it regrow", "Let it go", "Phrases"])
  expect_face(tab, risky(3))
}

test "an hour's name and an example pass over a rude face too" {
  set_time_limit(120s)
  tab = open_saved(risky(1))
  enter(tab, :hour(12), "noon")
  expect_face(tab, risky(3))

  // The first design's words and names are rude from this seed, and from the next.
  var other = risky(11)
  other.recipe.names = design.first_design().recipe.names
  tab.store(:local, "design", json.encode(other))
  click_all(tab, ["Start from an example", "The teatime house", "Replace"])
  let_it_grow(tab)
  expect rows(tab)[0] == "ITSLQUARTERN"
}

test "a reload or a link in the middle of passing over ends on the same clean face" {
  set_time_limit(120s)
  tab = open_regrowing()
  link = "/#clock={saved(tab).code()}"
  tab.reload()
  expect_face(tab, risky(3))
  expect saved(tab) == risky(3) and link_from(tab) == "/#clock={risky(3).code()}"
  tab.visit(link)
  expect becomes_true(5s, () => rows(tab, ".big-clock") == rows_of(risky(3)))
}

test "a color that's chosen in the middle of passing over stays, as a step of its own" {
  set_time_limit(120s)
  tab = open_regrowing()
  click_all(tab, ["Shape & names", "Berry"])
  for (button, wanted) in [
    ("Undo", risky(3, finish: :berry)),
    ("Undo", risky(3)),
    ("Redo", risky(0)),
  ] {
    expect_face(tab, wanted)
    expect saved(tab) == wanted
    tab.click(button)
  }

  tab.click("Redo")
  expect saved(tab) == risky(3, finish: :berry) and tab.is_disabled("Redo")
}

test "Undo in the middle of passing over takes it all back, and Redo finishes it" {
  set_time_limit(120s)
  tab = open_regrowing()
  tab.click("Undo")
  wait(1s)
  expect_face(tab, risky(0))
  expect saved(tab) == risky(0) and tab.is_disabled("Undo")
  tab.click("Redo")
  expect_face(tab, risky(3))
}

test "passing over saves nothing over a change that it hasn't heard of" {
  set_time_limit(120s)
  tab = open_regrowing()
  theirs = each(risky(0, finish: :ocean), with_face_kept(risky(1)))
  tab.store(:local, "design", json.encode(theirs), is_heard: false)
  wait(1s)
  expect_face(tab, theirs, is_rude: theirs.kept is not none)
  expect saved(tab) == theirs
}

test "another tab sees no rude face, and has one step to undo, whichever finishes first" {
  set_time_limit(120s)
  tab = open_saved(risky(0))
  tab.store(:local, "design", json.encode(Design { ..risky(1), is_new: true }))
  if each(false, true) { expect_face(tab, risky(3)) }
  tab.store(:local, "design", json.encode(risky(3)))
  expect_face(tab, risky(3))
  tab.click("Undo")
  expect saved(tab) == risky(0) and tab.is_disabled("Undo")
}

test "if a tab closes in the middle of passing over, another goes on from the clean face" {
  set_time_limit(120s)
  here = open_saved(risky(0))
  open_regrowing().close()
  expect_face(here, risky(3))
  expect saved(here).is_new
  if each(false, true) {
    here.click("Regrow")
    expect_face(here, risky(4))
  } else {
    click_all(here, ["Stencil", "Keep this face"])
    expect saved(here) == with_face_kept(risky(3))
  }
}

// Opening two tabs is slow, so this draws a few long sessions in place of many short ones.
test "two hurried tabs never show a rude face, lose a color, or end on different faces" {
  set_time_limit(120s)
  var rng = random.new(each(0..3))
  tabs = [open_saved(risky(0)), open_saved(risky(0))]
  for tab in tabs { tab.click("Shape & names") }

  for _ in 0..24 {
    tab = tabs[rng.below(2)]
    button = ["Regrow", "Regrow", "Undo", "Redo", "Berry", "Ocean"][rng.below(6)]
    click_if_enabled(tab, button)
    finish = saved(tab).finish
    if rng.below(2) == 0 { continue }
    always(() => not is_warning(tabs[0]) and not is_warning(tabs[1]), () => wait(200ms))
    expect saved(tab) == risky(saved(tab).recipe.seed, finish: finish)
    for seen in tabs { expect_face(seen, saved(tab)) }
  }
}
