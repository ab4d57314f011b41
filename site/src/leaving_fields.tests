// A refusal reaches the person, however they leave the field.
import test_tabs { BrowserTab, css }
import ./helpers { open_at, open_saved, with_face_kept }
import ./rules/design { first_design }

with test_tabs

test "an hour that a kept face can't say is refused out loud, though the click leaves the panel" {
  set_time_limit(120s)
  tab = open_saved(with_face_kept(first_design()))
  tab.type("Word for 12", "noon")
  tab.click(each("Stencil", "Full screen"))
  expect tab.is_visible(
    "At 11:42 this face can't say ITS QUARTER TO NOON. There's no place for NOON."
  )
  tab.click(if tab.is_visible("Phrases") { "Phrases" } else { "Back to the workshop" })
  expect tab.value("Word for 12") == "twelve"
}

fn hide_by_leaving(name: Str) -> BrowserTab {
  tab = open_at(9, 0)
  tab.click("Shape & names")
  tab.type("Names to hide", name)
  tab.click("Stencil")
  expect tab.is_visible("Keep this face")
  tab
}

test "so is a name that's too long" {
  set_time_limit(120s)
  tab = hide_by_leaving("Great Grandma Josephine")
  expect tab.is_visible("“Great Grandma Josephine” is over 16 characters long.")
  expect tab.is_disabled("Undo")
}

test "a good name is hidden by that click, with no message" {
  set_time_limit(120s)
  tab = hide_by_leaving("Bob")
  expect not tab.screen().contains("Bob")
  tab.click("Shape & names")
  expect tab.is_visible("Remove: Bob")
}
