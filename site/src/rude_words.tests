import test_tabs { BrowserTab, css }
import ./helpers { add_span, let_it_grow, open_saved, rows, small_design, with_face_kept }
import ./rules/design { Design }
import ./rules/wording { Hourly, Span }

with test_tabs

const warning = "This face spells FART by accident."

fn warnings(tab: BrowserTab) -> List<Text> { tab.texts(css("#rude")) }

fn click_all(tab: BrowserTab, buttons: [Str]) {
  for button in buttons { tab.click(button) }
}

fn reword(tab: BrowserTab, before: Str, after: Str) {
  tab.click("Change {before}")
  tab.type("What you say", after)
  tab.click("Save")
  let_it_grow(tab)
}

fn saying(phrase: Str) -> Design {
  var small = small_design()
  small.recipe.wording.hourly = [Hourly { from: 0, saying: phrase }]
  small
}

test "a face that can only be rude says so in each tab of the workshop, and nowhere else" {
  set_time_limit(120s)
  tab = open_saved(small_design())
  reword(tab, "tea", "fish away, rest time")
  for panel in ["Stencil", "How it fits", "Shape & names", "Phrases"] {
    tab.click(panel)
    expect tab.is_visible(warning)
  }

  tab.click("Regrow")
  let_it_grow(tab)
  expect rows(tab) == ["FISH", "AWAY", "REST", "TIME"] and warnings(tab) == [warning]
  tab.click("Full screen")
  expect rows(tab, ".big-clock").size == 4 and not tab.screen().contains("accident")
  tab.click("Back to the workshop")
  reword(tab, "fish away, rest time", "dish away, rest time")
  expect rows(tab) == ["DISH", "AWAY", "REST", "TIME"] and warnings(tab) == []
}

test "the warning is in neither download, nor on the printout" {
  set_time_limit(120s)
  tab = open_saved(saying("fish away, rest time"))
  click_all(tab, ["Stencil", "Download the stencil", "Download the lighting plan"])
  expect tab.downloads().map(file => file.text().contains("accident")) == [false, false]
  expect tab.is_visible(warning)
  tab.set_printing(true)
  expect tab.screen() == "at /\n(The stencil)"
}

test "a kept face is rude once the word that excused it is no longer said" {
  set_time_limit(120s)
  var peacock = saying("tea")
  peacock.recipe.wording.spans = [Span { from: 60, until: 70, saying: "peacock" }]
  tab = open_saved(with_face_kept(peacock))
  before = rows(tab)
  expect warnings(tab) == []

  // The line is still there, but never shows.
  add_span(tab, "01:00", "01:05", "tea")
  add_span(tab, "01:05", "01:10", "tea")
  expect rows(tab) == before and warnings(tab) == ["This face spells COCK by accident."]
  tab.click("Undo")
  expect warnings(tab) == []
}
