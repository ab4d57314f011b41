import test_tabs { BrowserTab, becomes_true, css, open_blank_tab, wait }

// Opens the page at this time of day in UTC, and waits for the clock to grow.
pub fn open_at(
  hour: Int,
  minute: Int,
  address: Str = "/",
  browser: Str = "tab",
  zone: Str = "UTC",
) -> BrowserTab {
  tab = open_blank_tab(browser: browser)
  tab.set_time_zone(zone)
  tab.set_language("en-GB")
  wait(Duration.from_ms(((hour * 60 + minute) * 60_000 - Clock.now().ms()).floor_mod(86_400_000)))
  tab.visit(address)
  let_it_grow(tab)
  tab
}

pub fn let_it_grow(tab: BrowserTab) {
  expect becomes_true(20s, () => tab.count(css(".growing")) == 0)
}

pub data Drawn { row: Int, column: Int, letter: Text }

// The letters that are drawn in the cells which match, in reading order.
pub fn drawn(tab: BrowserTab, picture: Str, kind: Str) -> List<Drawn> {
  var found = List<Drawn>()
  for row in 0..tab.count(css("{picture} [data-row]")) {
    cells = "{picture} [data-row='{row}'] {kind}"
    expected = found.size + tab.count(css(cells))
    var column = 0
    while found.size < expected {
      cell = css("{cells}[data-column='{column}']")
      if tab.count(cell) == 1 {
        found.push(Drawn { row, column, letter: tab.attribute(cell, "data-letter") else "?" })
      }

      column += 1
    }
  }

  found
}

// Reads the lit letters. Those that touch make one word.
pub fn lit(tab: BrowserTab, picture: Str = ".wall") -> Text {
  cells = drawn(tab, picture, ".lit")
  var text = ""
  for at, cell in cells {
    if at > 0 and (cells[at - 1].row, cells[at - 1].column + 1) != (cell.row, cell.column) {
      text.add(" ")
    }

    text.add(cell.letter)
  }

  text
}
