import test_tabs { css, wait }
import ./helpers { add_span, drawn, let_it_grow, lit, open_at, rows }
import ./rules/lettering

with test_tabs

test "the clock lights the phrase for now, and moves on with the minute" {
  tab = open_at(16, 39)
  expect lit(tab) == "ITS GONE HALF PAST FOUR"
  wait(61s)
  expect lit(tab) == "ITS NEARLY TEATIME"
}

test "the clock follows the device's time zone" {
  tab = open_at(2, 5, zone: "Pacific/Honolulu")
  expect lit(tab) == "ITS A BIT PAST FOUR"
}

// Only the recipe is saved, so a change to the search would rearrange clocks that people have cut.
test "the same letters grow again after a reload" {
  set_time_limit(120s)
  tab = open_at(9, 0)
  before = rows(tab)
  expect before.join("\n") == """
    ITSHOESFARIN
    TOOQUARTERVA
    GONEARLYGTYN
    WAYBITHALFTA
    PASTEATIMEHT
    TONEATWOFIVE
    OSCAREIGHTEN
    SEVENINESIXR
    THREEFOURNOW
    ELEVENTWELVE
    OCLOCKTRTSNH
    BEDTIMETCTST
    """
  tab.reload()
  let_it_grow(tab)
  expect rows(tab) == before
}

test "every panel fits a phone" {
  set_time_limit(120s)
  tab = open_at(9, 0)
  tab.resize(360, 740)
  for panel in ["Phrases", "Shape & names", "How it fits", "Stencil"] {
    tab.click(panel)
    expect not tab.overflows_horizontally(css("html"))
  }
}

test "nothing breaks when someone presses things at random" {
  set_time_limit(120s)
  open_at(9, 0).run_random_steps(60)
}

test "a cell draws its own letter in its own place" {
  tab = open_at(8, 9)
  stem = css(".wall [data-row='0'] [data-column='0'] path")
  expect tab.attribute(stem, "d") == lettering.path("I", 0, 0)
  expect tab.attribute(css(".wall [data-row='1'] [data-column='3'] path"), "d")
    == lettering.path("Q", 1, 3)
}

// A font draws an emoji in its own colors, whatever color the cell is given.
test "a digit or a letter from the emoji keyboard is drawn plainly, so that it can go dark" {
  tab = open_at(9, 0)
  add_span(tab, "17:45", "18:00", "6\u{fe0f}\u{20e3} \u{2139}\u{fe0f}")
  [six, _] = drawn(tab, ".wall", ".lit") else panic("two cells are lit")
  expect tab.texts(css(".wall .lit text")) == ["\u{2139}"]
  expect tab.attribute(css(".wall .lit path"), "d") == lettering.path("6", six.row, six.column)
}
