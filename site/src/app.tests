import test_tabs { css, wait }
import ./helpers { let_it_grow, lit, open_at, rows }

with test_tabs

test "the clock lights the phrase for now, and moves on with the minute" {
  tab = open_at(16, 39)
  expect lit(tab) == "ITS GONE HALF PAST FOUR"
  wait(61s)
  expect lit(tab) == "ITS NEARLY TEATIME"
}

test "the clock follows the device's time zone" {
  tab = open_at(2, 5, zone: "Pacific/Honolulu")
  expect lit(tab) == "ITS A BIT PAST FOUR"
}

test "the same letters grow again after a reload" {
  tab = open_at(9, 0)
  before = rows(tab)
  expect before.map(row => Int(row.size)) == List.filled(12, 12)
  tab.reload()
  let_it_grow(tab)
  expect rows(tab) == before
}

test "a saved design that breaks the limits gives way to the first one" {
  tab = open_at(9, 0)
  tab.click("Regrow")
  saved = tab.stored(:local, "design") else panic("nothing was saved")
  tab.store(:local, "design", saved.replace("it's [next] o'clock", "?"))
  tab.reload()
  let_it_grow(tab)
  expect lit(tab) == "ITS NINE OCLOCK"
}

test "every panel fits a phone" {
  set_time_limit(120s)
  tab = open_at(9, 0)
  tab.resize(360, 740)
  for panel in ["Phrases", "Shape & names", "How it fits", "Stencil"] {
    tab.click(panel)
    expect not tab.overflows_horizontally(css("html"))
  }
}

test "nothing breaks when someone presses things at random" {
  set_time_limit(120s)
  open_at(9, 0).run_random_steps(60)
}
