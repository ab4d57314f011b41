import json
import test_tabs { BrowserTab, css }
import ./helpers {
  add_span, click_all, enter, let_it_grow, lit, move, open_at, open_saved, reword, rows,
  small_design, with_face_kept,
}
import ./rules/design { first_design }
import ./rules/wording { Span }

with test_tabs

const warning = "This face spells FART by accident."

fn warnings(tab: BrowserTab) -> List<Text> { tab.texts(css("#rude")) }

test "a face that can only be rude says so in each tab of the workshop, and nowhere else" {
  set_time_limit(120s)
  tab = open_saved(small_design())
  reword(tab, "tea", "fish away, rest time")
  for panel in ["Stencil", "How it fits", "Shape & names", "Phrases"] {
    tab.click(panel)
    expect tab.is_visible(warning)
  }

  tab.click("Regrow")
  let_it_grow(tab)
  expect rows(tab) == ["FISH", "AWAY", "REST", "TIME"] and warnings(tab) == [warning]
  tab.click("Full screen")
  expect rows(tab, ".big-clock").size == 4 and not tab.screen().contains("accident")
  tab.click("Back to the workshop")
  reword(tab, "fish away, rest time", "dish away, rest time")
  expect rows(tab) == ["DISH", "AWAY", "REST", "TIME"] and warnings(tab) == []
}

test "the warning of a rude word is in neither download, nor on the printout" {
  set_time_limit(120s)
  tab = open_saved(small_design(saying: "fish away, rest time"))
  click_all(tab, ["Stencil", "Download the stencil", "Download the lighting plan"])
  expect tab.downloads().map(file => file.text().contains("accident")) == [false, false]
  expect tab.is_visible(warning)
  tab.set_printing(true)
  expect tab.screen() == "at /\n(The stencil)"
}

test "a kept face is rude once the word that excused it is no longer said" {
  set_time_limit(120s)
  var peacock = small_design()
  peacock.recipe.wording.spans = [Span { from: 60, until: 70, saying: "peacock" }]
  tab = open_saved(with_face_kept(peacock))
  before = rows(tab)
  expect warnings(tab) == []

  // The line is still there, but never shows.
  add_span(tab, "01:00", "01:05", "tea")
  add_span(tab, "01:05", "01:10", "tea")
  expect rows(tab) == before and warnings(tab) == ["This face spells COCK by accident."]
  tab.click("Undo")
  expect warnings(tab) == []
}

const moved_rows = "ITSRQUARTERO FARVTOOBITNS WAYNEARLYLAC GONETHALFHNA PASTEATIMEAR TONTHREEFIVE "
  + "BEDTIMESHOES TWOELEVENINE TENONENOWSIX TWELVEFOURRT SEVENEIGHTHR OCLOCKEATIVY"

// Waits for the face, which has to be clean.
fn clean_rows(tab: BrowserTab) -> List<Text> {
  let_it_grow(tab)
  expect warnings(tab) == []
  rows(tab)
}

test "Regrow passes over the rude faces, and goes on from the one that it showed" {
  set_time_limit(120s)
  tab = open_at(9, 0)
  expect clean_rows(tab)[0] == "ITSHOESFARIN"
  for top in ["ITSWGONEARLY", "ITSLQUARTERN", "SHOESITSTWAY", "ITSHOESFARON", "ITSCNEARLYRI"] {
    always(
      () => warnings(tab) == [],
      () => {
        tab.click("Regrow")
        let_it_grow(tab)
      },
    )

    expect rows(tab)[0] == top
  }
}

test "moving a line, and passing over its face, are one step for Undo" {
  set_time_limit(120s)
  tab = open_at(9, 0)
  move(tab, "shoes on now", "08:15", "08:30")
  expect clean_rows(tab).join(" ") == moved_rows
  tab.type("Time of day", "{8 * 60 + 29}")
  expect lit(tab) == "SHOES ON NOW"
  tab.click("Undo")
  expect clean_rows(tab)[0] == "ITSHOESFARIN" and tab.is_disabled("Undo")
  expect tab.stored(:local, "design") == json.encode(first_design())
  tab.click("Redo")
  expect clean_rows(tab).join(" ") == moved_rows
}

test "a face that's let go passes over a rude one, as it would if it had never been kept" {
  set_time_limit(120s)
  tab = open_at(9, 0)
  click_all(tab, ["Stencil", "Keep this face", "Phrases"])
  move(tab, "shoes on now", "08:15", "08:30")
  click_all(tab, ["Stencil", "Let it regrow", "Let it go", "Phrases"])
  expect clean_rows(tab).join(" ") == moved_rows
}

test "a shape's passing over counts as a Regrow for the next shape too" {
  set_time_limit(120s)
  tab = open_at(9, 0)
  click_all(tab, ["Shape & names", "Wide"])
  expect clean_rows(tab)[0] == "IVYITSRANANAFARF"
  tab.click("Square")
  expect clean_rows(tab)[0] == "ITSWGONEARLY"
}

test "a peacock is no reason to pass a face over" {
  set_time_limit(120s)
  tab = open_at(9, 0)
  add_span(tab, "13:00", "13:10", "peacock time")
  expect clean_rows(tab)[0] == "ITSPEACOCKTN"
}

test "a hidden Dickon is no reason to pass a face over, but a FART on the same face is" {
  set_time_limit(120s)
  tab = open_at(9, 0)
  enter(tab, :name, "Dickon")
  hiding = clean_rows(tab)
  expect (hiding[0], hiding[10]) == ("ITSSTIMEFARI", "SEVENDICKONA")
}
