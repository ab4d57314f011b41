// What the face can't say is refused as it's typed.
import json
import test_tabs { BrowserTab, css }
import ./helpers { add_span, let_it_grow, lit, open_at }
import ./rules/design { first_design }

with test_tabs

fn complaints(tab: BrowserTab) -> List<Text> { tab.texts(css(".danger[role=alert]")) }

test "a fraction is refused, and the dialog stays open for it to be spelled out" {
  tab = open_at(9, 10)
  add_span(tab, "09:00", "09:30", "½ past four")
  expect complaints(tab) == ["The face can't show “½”. Write it in letters or plain digits."]
  expect tab.value("What you say") == "½ past four"
  expect tab.is_disabled("Undo")
  tab.type("What you say", "half past four")
  tab.click("Save")
  let_it_grow(tab)
  tab.type("Time of day", "550")
  expect lit(tab) == "HALF PAST FOUR"
}

test "an hour can't be named Ⅸ, but it can be named IX" {
  tab = open_at(9, 0)
  tab.type("Word for 9", "Ⅸ")
  tab.press("enter")
  expect complaints(tab) == ["The face can't show “Ⅸ”. Write it in letters or plain digits."]
  let_it_grow(tab)
  expect lit(tab) == "ITS NINE OCLOCK"
  tab.type("Word for 9", "IX")
  tab.press("enter")
  let_it_grow(tab)
  expect lit(tab) == "ITS IX OCLOCK"
}

type Place = special_time | hourly_phrase | hour_name | hidden_name | corrected_name

fn enter(tab: BrowserTab, place: Place, text: Str) {
  match place {
    :special_time => add_span(tab, "09:00", "09:30", text)
    :hourly_phrase => {
      tab.click("Add an hourly phrase")
      tab.type("From this many minutes past", "15")
      tab.type("What you say", text)
    }
    :hour_name => tab.type("Word for 9", text)
    :hidden_name | :corrected_name => {
      tab.click("Shape & names")
      if place == :corrected_name { tab.click("Oscar") }
      tab.type("Names to hide", text)
    }
  }

  if place != :special_time { tab.press("enter") }
}

test "wherever words are typed, what's refused isn't saved and makes no step for Undo" {
  set_time_limit(120s)
  tab = open_at(9, 0)
  enter(tab, each(Place.all), "Al ²")
  expect complaints(tab) == ["The face can't show “²”. Write it in letters or plain digits."]
  expect tab.is_disabled("Undo")
  saved = tab.stored(:local, "design")
  expect saved is none or saved == json.encode(first_design())
}
