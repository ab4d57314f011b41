// What the page's tests share. The helpers that need no page are in rules/samples.tests.
import json
import test_tabs { BrowserTab, becomes_true, css, open_blank_tab, wait }
import ./rules/design { Design, first_design }
import ./rules/keeping { Kept }
import ./rules/samples { grown_from }
import ./rules/wording { Hourly }

// Opens the page at this time of day in UTC, and waits for the clock to grow.
pub fn open_at(
  hour: Int,
  minute: Int,
  address: Str = "/",
  browser: Str = "tab",
  zone: Str = "UTC",
) -> BrowserTab {
  tab = open_blank_tab(browser: browser)
  tab.set_time_zone(zone)
  tab.set_language("en-GB")
  wait(1m * (hour * 60 + minute - Clock.now().ms() / 60_000).floor_mod(1440))
  tab.visit(address)
  let_it_grow(tab)
  tab
}

// The clock has one phrase, so that it grows quickly.
pub fn small_design(saying: Str = "tea") -> Design {
  var small = first_design()
  small.recipe.wording.hourly = [Hourly { from: 0, saying }]
  small.recipe.wording.spans = []
  small.recipe.names = []
  small
}

pub fn with_face_kept(take design: Design) -> Design {
  Design { ..design, kept: Kept(grown_from(design.recipe).face) }
}

// What `rows` should read from the page, once this design's recipe has grown.
pub fn rows_of(design: Design) -> List<Text> {
  grown_from(design.recipe).face.grid.rows.map(row => row.filter_map(cell => cell).join(""))
}

// Opens the page in a browser that has this design saved.
pub fn open_saved(saved: Design) -> BrowserTab {
  tab = open_blank_tab()
  tab.store(:local, "design", json.encode(saved))
  tab.visit("/")
  let_it_grow(tab)
  tab
}

pub fn saved(tab: BrowserTab) -> Design {
  json.decode<Design>(tab.stored(:local, "design") else "")
}

pub fn let_it_grow(tab: BrowserTab) {
  expect becomes_true(20s, () => tab.count(css(".growing")) == 0)
}

// One attribute of each of the parent's children that match.
pub fn attributes(tab: BrowserTab, parent: Str, kind: Str, name: Str) -> List<Text> {
  List.filled_by(tab.count(css("{parent} > {kind}")), at => {
    tab.attribute(css("{parent} > :nth-child({at + 1} of {kind})"), name) else panic("it's missing")
  })
}

// Each row's letters, from the top.
pub fn rows(tab: BrowserTab, picture: Str = ".wall") -> List<Text> {
  List.filled_by(tab.count(css("{picture} [data-row]")), row => {
    attributes(tab, "{picture} [data-row='{row}']", ".cell", "data-letter").join("")
  })
}

pub data Drawn { row: Int, column: Int, letter: Text }

// The letters that are drawn in the cells which match, in reading order.
pub fn drawn(tab: BrowserTab, picture: Str, kind: Str) -> List<Drawn> {
  var found = List<Drawn>()
  for row in 0..tab.count(css("{picture} [data-row]")) {
    line = "{picture} [data-row='{row}']"
    columns = attributes(tab, line, kind, "data-column").filter_map(column => column.to_int())
    for at, letter in attributes(tab, line, kind, "data-letter") {
      found.push(Drawn { row, column: columns[at], letter })
    }
  }

  found
}

// Reads the lit letters. Those that touch make one word.
pub fn lit(tab: BrowserTab, picture: Str = ".wall") -> Text {
  cells = drawn(tab, picture, ".lit")
  var text = ""
  for at, cell in cells {
    if at > 0 and (cells[at - 1].row, cells[at - 1].column + 1) != (cell.row, cell.column) {
      text.add(" ")
    }

    text.add(cell.letter)
  }

  text
}

// The refusals that are drawn where they were made. Toasts aren't among them.
pub fn refusals(tab: BrowserTab, within: Str = "body") -> List<Text> {
  tab.texts(css("{within} .danger[role=alert]"))
}

pub fn click_all(tab: BrowserTab, buttons: [Str]) {
  for button in buttons { tab.click(button) }
}

pub fn click_if_enabled(tab: BrowserTab, button: Str) {
  if not tab.is_disabled(button) { tab.click(button) }
}

// Each place where words are typed.
pub type Field =
  | special_time(from: Text, until: Text)
  | hourly_phrase(minute: Int)
  | hour(Int)
  | name
  | correction(of: Text)

// Goes to the field, and leaves the text in it without entering it.
pub fn type_in(tab: BrowserTab, field: Field, text: Str) {
  match field {
    :special_time(from, until) => {
      tab.click("Add a special time")
      tab.type("What you say", text)
      tab.type("From", from)
      tab.type("Until", until)
    }
    :hourly_phrase(minute) => {
      tab.click("Add an hourly phrase")
      tab.type("From this many minutes past", "{minute}")
      tab.type("What you say", text)
    }
    :hour(hour) => {
      tab.click("Phrases")
      tab.type("Word for {hour}", text)
    }
    :name | :correction(_) => {
      tab.click("Shape & names")

      // A click on a name puts it back in the field.
      if field is :correction(name) { tab.click(name) }
      tab.type("Names to hide", text)
    }
  }
}

pub fn enter(tab: BrowserTab, field: Field, text: Str) {
  type_in(tab, field, text)
  tab.press("enter")
}

// Several names that are pasted at once are read together.
pub fn paste_names(tab: BrowserTab, field: Field, text: Str) {
  type_in(tab, field, "")
  tab.paste("Names to hide", text)
  tab.press("enter")
}

pub fn add_span(tab: BrowserTab, from: Str, until: Str, saying: Str) {
  type_in(tab, :special_time(from, until), saying)
  tab.click("Save")
  let_it_grow(tab)
}

pub fn move(tab: BrowserTab, saying: Str, from: Str, until: Str) {
  tab.click("Change {saying}")
  tab.type("From", from)
  tab.type("Until", until)
  tab.click("Save")
  let_it_grow(tab)
}

pub fn reword(tab: BrowserTab, before: Str, after: Str) {
  tab.click("Change {before}")
  tab.type("What you say", after)
  tab.click("Save")
  let_it_grow(tab)
}

// Presses one of the Stencil tab's buttons. A download waits its turn if there have just been ten
// others.
pub fn download(tab: BrowserTab, button: Str) -> Text {
  earlier = tab.downloads().size
  tab.click(button)
  expect becomes_true(5s, () => tab.downloads().size > earlier)
  tab.downloads()[earlier].text()
}

pub fn link_from(tab: BrowserTab) -> Text {
  tab.click("Copy a link")
  wait(100ms)
  link = tab.copied() else panic("nothing was copied")
  "/#{link.cut('#').1 else ""}"
}
