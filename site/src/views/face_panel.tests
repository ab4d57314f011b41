import test_tabs { BrowserTab, css }
import ../helpers {
  click_all, drawn, enter, let_it_grow, lit, open_at, open_saved, paste_names, refusals, rows,
  saved, small_design,
}
import ../rules/wording { Name }

with test_tabs

fn open_panel() -> BrowserTab {
  tab = open_at(16, 5)
  tab.click("Shape & names")
  tab
}

// Reads the letters that are inside each ring.
fn circled(tab: BrowserTab) -> List<Text> {
  let_it_grow(tab)
  cells = drawn(tab, ".wall", ".named")
  List.filled_by(tab.count(css(".ring")), at => {
    ring = css(".ring:nth-of-type({at + 1})")
    [x, y, width, height] = ["x", "y", "width", "height"].map(
      name => tab.attribute(ring, name)?.to_int() else 0
    ) else panic("there are four")
    inside = cells.filter(
      cell => x < cell.column * 100 + 50 < x + width and y < cell.row * 100 + 50 < y + height
    )
    inside.map(cell => cell.letter).join("")
  })
}

test "another shape, or Regrow, moves the letters but not the phrase, and Undo puts them back" {
  set_time_limit(120s)
  tab = open_panel()
  before = rows(tab)
  expect tab.is_disabled("Undo")
  tab.click(each("Heart", "Regrow"))
  let_it_grow(tab)
  after = rows(tab)
  expect after != before
  expect lit(tab) == "ITS A BIT PAST FOUR"
  tab.click("Undo")
  let_it_grow(tab)
  expect rows(tab) == before
  tab.click("Redo")
  let_it_grow(tab)
  expect rows(tab) == after
}

test "of several quick choices, the last is the one that grows" {
  tab = open_panel()
  click_all(tab, ["Round", "Tall", "Wide"])
  let_it_grow(tab)
  expect tab.count(css(".wall [data-row]")) == 9
  expect tab.count(css(".wall [data-row='0'] .cell")) == 16
}

test "a color leaves the letters where they are, and is kept" {
  set_time_limit(120s)
  tab = open_panel()
  before = rows(tab)
  tab.click("Berry")
  tab.reload()
  let_it_grow(tab)
  expect rows(tab, ".wall .finish-berry") == before
}

test "a new name is hidden with the others" {
  tab = open_panel()
  enter(tab, :name, "Zoë Jo")
  expect circled(tab) == ["NANA", "OSCAR", "IVY", "ZOËJO"]
}

test "a name that can't be hidden is turned down with the reason" {
  set_time_limit(120s)
  (typed, reason) = each(
    ("!!!", "A name needs at least one letter."),
    ("IVY!", "“IVY!” is already hidden."),
    ("Wolfeschlegelstein", "“Wolfeschlegelstein” is over 16 characters long."),
  )
  tab = open_panel()
  enter(tab, :name, typed)
  expect tab.is_visible(reason)
  expect circled(tab) == ["NANA", "OSCAR", "IVY"]
}

test "of too many names, the first twelve are kept" {
  set_time_limit(120s)
  tab = open_panel()
  tab.paste("Names to hide", "Al, Bo, Cy, Di, Ed, Flo, Gus, Hal, Io, Jo, Kit,")
  expect tab.is_visible("A clock can hide 12 names.")
  expect circled(tab)[10..] == ["HAL", "IO"]
}

test "two tabs build on each other's changes, and Undo takes back just the latest" {
  (first, second) = (open_panel(), open_panel())
  first.click("Heart")
  second.click("Ocean")
  expect first.texts(css(".tiles [aria-pressed='true']")) == ["Heart", "Ocean"]
  first.click("Undo")
  expect second.texts(css(".tiles [aria-pressed='true']")) == ["Heart", "Ink"]
}

test "changes still add up when the browser can't save them" {
  tab = open_panel()
  tab.set_storage_full(true)
  tab.click("Heart")
  tab.click("Ocean")
  expect tab.texts(css(".tiles [aria-pressed='true']")) == ["Heart", "Ocean"]
}

test "a name stays hidden when its correction is turned down" {
  tab = open_panel()
  paste_names(tab, :correction("Oscar"), "Oscar the Magnificent")
  expect tab.is_visible("“Oscar the Magnificent” is over 16 characters long.")
  expect circled(tab) == ["NANA", "OSCAR", "IVY"]
  expect tab.is_disabled("Undo")
}

fn open_hiding(names: [Name]) -> BrowserTab {
  var small = small_design()
  small.recipe.names = names
  tab = open_saved(small)
  tab.click("Shape & names")
  tab
}

test "whichever name is corrected, and whatever is wrong with it, the design stays as it was" {
  set_time_limit(120s)

  // An older design can have an apostrophe that would be changed if it were typed today.
  names: List<Name> = ["Nana", "O‘Neil", "Ivy", "Al"]
  tab = open_hiding(names)
  before = tab.stored(:local, "design")
  for name in names[..3] {
    for typed in ["!!!", "[Bo]", "AL!", "Wolfeschlegelstein"] {
      paste_names(tab, :correction(name), typed)
      expect refusals(tab).size == 1
      expect tab.stored(:local, "design") == before
      expect tab.is_disabled("Undo")
    }
  }
}

test "a correction takes its name's place, and never pushes another name out" {
  set_time_limit(120s)
  others = List.filled_by(11, at => Name("N{at}"))
  tab = open_hiding([Name("Nana")] + others)
  paste_names(tab, :correction("Nana"), "Al, Bo")
  expect tab.is_visible("A clock can hide 12 names.")
  expect circled(tab) == [Name("AL")] + others
}

test "of names that are pasted at once, the good ones are one step, and there's one message" {
  set_time_limit(120s)
  tab = open_panel()
  paste_names(tab, :name, "Bob, !!!, Wolfeschlegelstein, Cy,")
  expect saved(tab).recipe.names == ["Nana", "Oscar", "Ivy", "Bob", "Cy"]
  expect refusals(tab) == ["“Wolfeschlegelstein” is over 16 characters long."]
  tab.click("Undo")
  expect saved(tab).recipe.names == ["Nana", "Oscar", "Ivy"] and tab.is_disabled("Undo")
}

test "a name that's corrected to another hidden one merges with it, until Undo" {
  set_time_limit(120s)
  tab = open_panel()
  enter(tab, :correction("Oscar"), "Ivy")
  expect saved(tab).recipe.names == ["Nana", "Ivy"] and refusals(tab) == []
  tab.click("Undo")
  expect saved(tab).recipe.names == ["Nana", "Oscar", "Ivy"]
}
