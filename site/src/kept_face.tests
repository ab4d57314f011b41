// What a kept face can be made to say. Each test starts from the first design.
import json
import test_tabs { BrowserTab, css }
import ./helpers {
  add_span, click_all, download, enter, let_it_grow, link_from, lit, move, open_at, open_saved,
  refusals, reword, rows, rows_of, small_design, with_face_kept,
}
import ./rules/design { first_design }
import ./rules/wording { Span }

with test_tabs

const first_rows = "ITSHOESFARIN TOOQUARTERVA GONEARLYGTYN WAYBITHALFTA PASTEATIMEHT TONEATWOFIVE "
  + "OSCAREIGHTEN SEVENINESIXR THREEFOURNOW ELEVENTWELVE OCLOCKTRTSNH BEDTIMETCTST"

// This is quicker than waiting for the page to grow the face, and keeping it there.
fn open_kept() -> BrowserTab { open_saved(with_face_kept(first_design())) }

fn keep(tab: BrowserTab) { click_all(tab, ["Stencil", "Keep this face", "Phrases"]) }

fn file_from(tab: BrowserTab, button: Str) -> Text {
  tab.click("Stencil")
  file = download(tab, button)
  tab.click("Phrases")
  file
}

fn plan(tab: BrowserTab) -> Text { file_from(tab, "Download the lighting plan") }

fn dark_warnings(tab: BrowserTab) -> List<Text> {
  tab.click("Stencil")
  warnings = tab.texts(css(".alert.warning"))
  tab.click("Phrases")
  warnings
}

fn lit_at(tab: BrowserTab, hour: Int, minute: Int) -> Text {
  tab.type("Time of day", "{hour * 60 + minute}")
  lit(tab)
}

test "keeping a face changes neither file, and moving a line then changes only the plan" {
  set_time_limit(120s)
  tab = open_at(9, 0)
  (stencil, first_plan) = (file_from(tab, "Download the stencil"), plan(tab))
  expect tab.count(css("#kept")) == 0
  keep(tab)
  expect tab.stored(:local, "design") == json.encode(with_face_kept(first_design()))
  expect (file_from(tab, "Download the stencil"), plan(tab)) == (stencil, first_plan)
  move(tab, "shoes on now", "08:15", "08:30")
  expect rows(tab).join(" ") == first_rows
  expect file_from(tab, "Download the stencil") == stencil
  expect plan(tab).contains(
    "\n08:12,ITS QUARTER PAST EIGHT,R1L1-L3 R2L4-L10 R5L1-L4 R7L6-L10\n"
      + "08:15,SHOES ON NOW,R1L3-L7 R3L2-L3 R9L10-L12\n"
  )
  expect dark_warnings(tab) == []
}

test "a face can't be kept while it's growing, or if it doesn't fit" {
  set_time_limit(120s)
  tab = open_saved(small_design())
  click_all(tab, ["Stencil", "Regrow"])
  expect tab.is_disabled("Keep this face")
  let_it_grow(tab)
  expect not tab.is_disabled("Keep this face")
  tab.click("Phrases")
  add_span(tab, "09:00", "09:30", "z".repeat(41))
  tab.click("Stencil")
  expect tab.is_disabled("Keep this face")
}

test "letting a face regrow asks first, grows the present phrases, and is one step for Undo" {
  set_time_limit(120s)
  tab = open_kept()
  move(tab, "shoes on now", "08:15", "08:30")
  saved = tab.stored(:local, "design")
  click_all(tab, ["Stencil", "Let it regrow", "Cancel"])
  expect tab.stored(:local, "design") == saved and tab.is_disabled("Regrow")
  click_all(tab, ["Let it regrow", "Let it go", "Phrases"])
  let_it_grow(tab)
  var moved = first_design()
  moved.recipe.wording.spans[1] = Span { from: 495, until: 510, saying: "shoes on now" }

  // The first design's own seed gives a rude face here, and so does the next.
  moved.recipe.seed = 11
  expect rows(tab) == rows_of(moved)
  expect rows(tab).join(" ") != first_rows
  expect tab.stored(:local, "design") == json.encode(moved)
  expect not tab.is_disabled("Regrow") and tab.count(css("#kept")) == 0
  tab.click("Undo")
  expect rows(tab).join(" ") == first_rows
  expect lit_at(tab, 8, 29) == "SHOES ON NOW"
}

test "new phrases light their words where those were lit before, if all of them can be" {
  set_time_limit(120s)
  tab = open_kept()
  add_span(tab, "13:00", "13:10", "it's one")
  expect plan(tab).contains("\n13:00,ITS ONE,R1L1-L3 R6L2-L4\n")
  reword(tab, "it's one", "one tea")
  expect plan(tab).contains("\n13:00,ONE TEA,R3L2-L4 R5L4-L6\n")
  enter(tab, :hourly_phrase(8), "it's gone [hour]")
  expect plan(tab).contains("\n01:08,ITS GONE ONE,R1L1-L3 R3L1-L4 R6L2-L4\n")
  expect lit_at(tab, 1, 8) == "ITS GONE ONE"
  expect rows(tab).join(" ") == first_rows
  expect dark_warnings(tab) == []
}

test "letters that were always dark are listed for as long as the day lights them" {
  set_time_limit(120s)
  tab = open_kept()
  add_span(tab, "13:00", "13:10", "bed etc")
  add_span(tab, "14:00", "14:10", "meh")
  expect plan(tab).contains("\n13:00,BED ETC,R12L1-L3 R12L7-L9\n")
  expect plan(tab).contains("\n14:00,MEH,R5L9-L11\n")
  expect dark_warnings(tab)
    == ["These letters were always dark, so check that they have lights: R5L11, R12L8, R12L9."]
  click_all(tab, ["Remove bed etc", "Remove meh"])
  expect dark_warnings(tab) == []
}

test "How it fits and the full-screen clock follow the new words" {
  set_time_limit(120s)
  tab = open_kept()
  add_span(tab, "09:00", "09:05", "meh")
  tab.click("Remove shoes on now")
  tab.click("How it fits")
  words = tab.texts(css(".words button"))
  expect words.has("MEH") and not words.has("SHOES") and words.has("FAR")
  tab.visit("/#clock")
  expect lit(tab, ".big-clock") == "MEH"
}

test "a phrase that's removed and written again, for another time, lights the same letters" {
  set_time_limit(120s)
  tab = open_kept()
  tab.click("Remove shoes on now")
  tab.reload()
  add_span(tab, "14:00", "14:10", "Shoes on, now!")
  expect plan(tab).contains("\n14:00,SHOES ON NOW,R1L3-L7 R3L2-L3 R9L10-L12\n")
}

test "a special time that doesn't fit is refused, and the dialog keeps its text" {
  set_time_limit(120s)
  tab = open_at(9, 0)
  keep(tab)
  saved = tab.stored(:local, "design")
  for (saying, phrase, word) in [
    ("it's bedtime now", "ITS BEDTIME NOW", "NOW"),
    ("it's eleven twelve", "ITS ELEVEN TWELVE", "TWELVE"),
    ("it's past tea", "ITS PAST TEA", "TEA"),
    ("a car", "A CAR", "CAR"),
  ] {
    add_span(tab, "13:00", "13:10", saying)
    expect refusals(tab, within: "dialog")
      == ["At 13:00 this face can't say {phrase}. There's no place for {word}."]
    expect tab.value("What you say") == saying
    tab.click("Cancel")
  }

  expect tab.stored(:local, "design") == saved
  tab.click("Undo")
  expect tab.is_disabled("Undo") and not tab.is_disabled("Regrow")
}

test "on a kept face, any other refusal comes ahead of one for words that don't fit" {
  set_time_limit(120s)
  tab = open_kept()
  enter(tab, :hourly_phrase(50), "zzz")
  expect refusals(tab) == ["“it's nearly [next]” already starts at that minute."]
  tab.type("From this many minutes past", "55")
  tab.click("Save")
  expect refusals(tab) == ["At 01:55 this face can't say ZZZ. There's no place for ZZZ."]
  tab.click("Cancel")
  enter(tab, :hour(12), "Ⅻ")
  expect refusals(tab) == ["The face can't show “Ⅻ”. Write it in letters or plain digits."]
}

test "an hour's name or a removal is refused where it was tried, until the design changes" {
  set_time_limit(120s)
  tab = open_kept()
  enter(tab, :hour(12), "noon")
  expect refusals(tab, within: "section:has(.names)")
    == ["At 11:42 this face can't say ITS QUARTER TO NOON. There's no place for NOON."]
  expect tab.value("Word for 12") == "twelve"
  tab.click("Remove it's time to eat")
  expect refusals(tab, within: "#spans li:nth-child(3)")
    == ["At 12:42 this face can't say ITS QUARTER TO ONE. There's no place for ONE."]
  expect tab.is_visible("Change it's time to eat") and tab.is_disabled("Undo")
  add_span(tab, "12:40", "12:50", "eat")
  expect refusals(tab) == []
  enter(tab, :hour(12), "ten")
  expect lit_at(tab, 11, 42) == "ITS QUARTER TO TEN"
}

test "a line that never shows needn't fit, and can't be uncovered" {
  set_time_limit(120s)
  tab = open_kept()
  add_span(tab, "16:40", "17:40", "time for cake")
  expect tab.texts(css("li:has(.badge) .saying")) == ["time for cake"]
  expect tab.is_visible("Never shows")
  tab.click("Remove it's teatime")
  expect refusals(tab) == ["At 17:00 this face can't say TIME FOR CAKE. There's no place for FOR."]
  expect tab.is_visible("Change it's teatime")
  move(tab, "it's teatime", "17:00", "17:39")
  expect refusals(tab, within: "dialog")
    == ["At 17:39 this face can't say TIME FOR CAKE. There's no place for FOR."]
}

test "a kept face outlasts a reload, and goes with a link and a copy" {
  set_time_limit(120s)

  // It's slow to wait for the friend's time with a tab open, so this one opens then too.
  tab = open_at(8, 29)
  keep(tab)
  move(tab, "shoes on now", "08:15", "08:30")
  click_all(tab, ["Shape & names", "Berry"])
  tab.reload()
  expect rows(tab, ".wall .finish-berry").join(" ") == first_rows
  expect_kept(tab)
  friend = open_at(8, 29, address: link_from(tab), browser: "phone")
  expect rows(friend, ".big-clock").join(" ") == first_rows
  expect lit(friend, ".big-clock") == "SHOES ON NOW"
  friend.click("Edit a copy")
  expect_kept(friend)
  expect plan(friend) == plan(tab)
}

fn expect_kept(tab: BrowserTab) {
  for panel in ["Stencil", "How it fits", "Phrases", "Shape & names"] {
    tab.click(panel)
    expect tab.has_text(css("#kept"), "This face is kept")
  }

  for control in ["Regrow", "Square", "Wide", "Tall", "Round", "Heart", "House"] {
    expect tab.is_disabled(control)
  }

  tab.click(css(".badge", text: "Oscar"))
  expect tab.texts(css(".badge")) == ["Nana", "Oscar", "Ivy"]
  expect tab.is_disabled("Names to hide") and not tab.is_visible("Remove: Oscar")
  tab.click("Phrases")
  expect tab.is_disabled("Start from an example")
}
