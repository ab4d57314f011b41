import json
import test_tabs { BrowserTab, becomes_true, css, open_blank_tab, wait }
import ./rules/design { Design, first_design }
import ./rules/grow
import ./rules/keeping { Kept }
import ./rules/wording { Hourly }

// Opens the page at this time of day in UTC, and waits for the clock to grow.
pub fn open_at(
  hour: Int,
  minute: Int,
  address: Str = "/",
  browser: Str = "tab",
  zone: Str = "UTC",
) -> BrowserTab {
  tab = open_blank_tab(browser: browser)
  tab.set_time_zone(zone)
  tab.set_language("en-GB")
  wait(1m * (hour * 60 + minute - Clock.now().ms() / 60_000).floor_mod(1440))
  tab.visit(address)
  let_it_grow(tab)
  tab
}

// The clock has one word, so that it grows quickly.
pub fn small_design() -> Design {
  var small = first_design()
  small.recipe.wording.hourly = [Hourly { from: 0, saying: "tea" }]
  small.recipe.wording.spans = []
  small.recipe.names = []
  small
}

pub fn with_face_kept(take design: Design) -> Design {
  grown = grow.grow(design.recipe) else panic("it didn't fit")
  Design { ..design, kept: Kept(grown.face) }
}

// Opens the page in a browser that has this design saved.
pub fn open_saved(saved: Design) -> BrowserTab {
  tab = open_blank_tab()
  tab.store(:local, "design", json.encode(saved))
  tab.visit("/")
  let_it_grow(tab)
  tab
}

pub fn let_it_grow(tab: BrowserTab) {
  expect becomes_true(20s, () => tab.count(css(".growing")) == 0)
}

// One attribute of each of the parent's children that match.
pub fn attributes(tab: BrowserTab, parent: Str, kind: Str, name: Str) -> List<Text> {
  List.filled_by(tab.count(css("{parent} > {kind}")), at => {
    tab.attribute(css("{parent} > :nth-child({at + 1} of {kind})"), name) else panic("it's missing")
  })
}

// Each row's letters, from the top.
pub fn rows(tab: BrowserTab, picture: Str = ".wall") -> List<Text> {
  List.filled_by(tab.count(css("{picture} [data-row]")), row => {
    attributes(tab, "{picture} [data-row='{row}']", ".cell", "data-letter").join("")
  })
}

pub data Drawn { row: Int, column: Int, letter: Text }

// The letters that are drawn in the cells which match, in reading order.
pub fn drawn(tab: BrowserTab, picture: Str, kind: Str) -> List<Drawn> {
  var found = List<Drawn>()
  for row in 0..tab.count(css("{picture} [data-row]")) {
    line = "{picture} [data-row='{row}']"
    columns = attributes(tab, line, kind, "data-column").filter_map(column => column.to_int())
    for at, letter in attributes(tab, line, kind, "data-letter") {
      found.push(Drawn { row, column: columns[at], letter })
    }
  }

  found
}

// Reads the lit letters. Those that touch make one word.
pub fn lit(tab: BrowserTab, picture: Str = ".wall") -> Text {
  cells = drawn(tab, picture, ".lit")
  var text = ""
  for at, cell in cells {
    if at > 0 and (cells[at - 1].row, cells[at - 1].column + 1) != (cell.row, cell.column) {
      text.add(" ")
    }

    text.add(cell.letter)
  }

  text
}

pub fn add_span(tab: BrowserTab, from: Str, until: Str, saying: Str) {
  tab.click("Add a special time")
  tab.type("What you say", saying)
  tab.type("From", from)
  tab.type("Until", until)
  tab.click("Save")
  let_it_grow(tab)
}

pub fn move(tab: BrowserTab, saying: Str, from: Str, until: Str) {
  tab.click("Change {saying}")
  tab.type("From", from)
  tab.type("Until", until)
  tab.click("Save")
  let_it_grow(tab)
}

pub fn link_from(tab: BrowserTab) -> Text {
  tab.click("Copy a link")
  wait(100ms)
  link = tab.copied() else panic("nothing was copied")
  "/#{link.cut('#').1 else ""}"
}
