import test_tabs { wait }
import ./helpers { let_it_grow, lit, open_at, rows }

with test_tabs

test "the clock lights the phrase for now, and moves on with the minute" {
  tab = open_at(16, 39)
  expect lit(tab) == "ITS GONE HALF PAST FOUR"
  wait(61s)
  expect lit(tab) == "ITS NEARLY TEATIME"
}

test "the clock follows the device's time zone" {
  tab = open_at(2, 5, zone: "Pacific/Honolulu")
  expect lit(tab) == "ITS A BIT PAST FOUR"
}

test "the same letters grow again after a reload" {
  tab = open_at(9, 0)
  before = rows(tab)
  expect before.map(row => Int(row.size)) == List.filled(12, 12)
  tab.reload()
  let_it_grow(tab)
  expect rows(tab) == before
}
