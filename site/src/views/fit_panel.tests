import test_tabs { css }
import ../helpers { attributes, let_it_grow, lit, open_at }

with test_tabs

test "the figures are those worked out by hand, and a word can be pressed to light it" {
  set_time_limit(120s)
  tab = open_at(9, 0)
  tab.click("Start from an example")
  tab.click("No hurry")
  let_it_grow(tab)
  tab.click("How it fits")

  // The hours have 51 letters. Each goes with GONE, NOT YET and ISH, and there's one NOON ISH.
  expect tab.is_visible("37 phrases in 81 letters")
  expect tab.texts(css(".bar dd"))[..2] == ["{3 * 51 + 12 * 13 + 7}", "{51 + 13 + 4}"]
  expect tab.is_visible("ISH 13")
  expect (tab.attribute(css(".bar:nth-child(2)"), "style") else "").contains("21.5")

  // The last figure is the number of cells that are under the words' bands.
  [lefts, tops, widths] = ["x", "y", "width"].map(
    name => attributes(tab, ".face", ".band", name).filter_map(text => text.to_int())
  ) else panic("there are three")
  var cells = Set<(Int, Int)>()
  for at, left in lefts {
    for x in left..left + widths[at] by 100 { cells.add((x, tops[at])) }
  }

  expect lefts.size == 17
  expect tab.texts(css(".bar dd"))[2] == "{cells.size}"
  expect tab.texts(css("#rest"))
    == ["Names take 12 more, which leaves {81 - 12 - cells.size} spare."]
  tab.click("NOON")
  expect lit(tab) == "NOON ISH"
  tab.click("YET 12")
  expect lit(tab) == "NOT YET ONE"
}
