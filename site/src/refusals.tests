// What the face can't say is refused as it's typed.
import test_tabs { BrowserTab, css }
import ./helpers { add_span, let_it_grow, lit, open_at }

with test_tabs

fn complaints(tab: BrowserTab) -> List<Text> { tab.texts(css(".danger[role=alert]")) }

test "a fraction is refused, and the dialog stays open for it to be spelled out" {
  tab = open_at(9, 10)
  add_span(tab, "09:00", "09:30", "½ past four")
  expect complaints(tab) == ["The face can't show “½”. Write it in letters or plain digits."]
  expect tab.value("What you say") == "½ past four"
  expect tab.is_disabled("Undo")
  tab.type("What you say", "half past four")
  tab.click("Save")
  let_it_grow(tab)
  tab.type("Time of day", "550")
  expect lit(tab) == "HALF PAST FOUR"
}

test "an hour can't be named Ⅸ, but it can be named IX" {
  tab = open_at(9, 0)
  tab.type("Word for 9", "Ⅸ")
  tab.press("enter")
  expect complaints(tab) == ["The face can't show “Ⅸ”. Write it in letters or plain digits."]
  let_it_grow(tab)
  expect lit(tab) == "ITS NINE OCLOCK"
  tab.type("Word for 9", "IX")
  tab.press("enter")
  let_it_grow(tab)
  expect lit(tab) == "ITS IX OCLOCK"
}
