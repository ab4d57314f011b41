import test_tabs { css, wait }
import ../helpers { add_span, link_from, lit, open_at, rows }

with test_tabs

test "a link shows a friend the same clock, which they can go on to edit" {
  set_time_limit(120s)
  mine = open_at(9, 0)
  add_span(mine, "08:30", "09:30", "café o'clock???")
  friend = open_at(9, 0, address: link_from(mine), browser: "phone")
  wait(1s)
  expect lit(friend, ".big-clock") == "CAFÉ OCLOCK"
  expect rows(friend, ".big-clock") == rows(mine)
  friend.click("Edit a copy")
  expect friend.is_visible("Change café o'clock???")
}

test "a link replaces a person's own clock only once they've agreed" {
  set_time_limit(120s)
  tab = open_at(9, 0)
  link = link_from(tab)
  tab.click("Remove shoes on now")
  tab.visit(link)
  tab.click("Edit a copy")
  tab.click("Cancel")
  tab.click("Make your own")
  expect tab.count(css("#spans li")) == 6
  tab.visit(link)
  tab.click("Edit a copy")
  tab.click("Replace")
  expect tab.count(css("#spans li")) == 7
  tab.click("Undo")
  expect tab.count(css("#spans li")) == 6
}

test "Undo brings back a clock that a link replaced, even after a change in another tab" {
  set_time_limit(120s)
  workshop = open_at(9, 0)
  link = link_from(workshop)
  workshop.click("Remove shoes on now")
  opened = open_at(9, 0, address: link)
  opened.click("Edit a copy")
  opened.click("Replace")
  workshop.click("Regrow")
  expect opened.count(css("#spans li")) == 7
  opened.click("Undo")
  opened.click("Undo")
  expect opened.count(css("#spans li")) == 6
}
