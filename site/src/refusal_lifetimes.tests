// How long a refusal stays on show, in each place where one is drawn.
import json
import test_tabs { css }
import ./helpers {
  add_span, enter, let_it_grow, open_at, open_saved, refusals, small_design, with_face_kept,
}
import ./rules/design { Design, first_design }

with test_tabs

const lost_nine = "The face can't show “Ⅸ”. Write it in letters or plain digits."

test "a refused hour's message outlasts Regrow, and goes when an hour is next entered" {
  set_time_limit(120s)
  tab = open_at(9, 0)
  enter(tab, :hour(9), "Ⅸ")
  expect refusals(tab, within: "section:has(.names)") == [lost_nine]
  tab.click("Regrow")
  let_it_grow(tab)
  expect refusals(tab) == [lost_nine]
  enter(tab, :hour(9), "IX")
  expect refusals(tab) == []
}

test "on a kept face, a refused hour's message goes when the design changes" {
  set_time_limit(120s)
  tab = open_saved(with_face_kept(first_design()))
  enter(tab, :hour(9), "Ⅸ")
  expect refusals(tab) == [lost_nine]
  tab.click("Remove shoes on now")
  expect refusals(tab) == []
  tab.click("Undo")
  expect refusals(tab) == [lost_nine]
}

test "a refused removal's message shows for as long as the design is the one that refused it" {
  set_time_limit(120s)
  tab = open_saved(with_face_kept(first_design()))
  message = "At 12:42 this face can't say ITS QUARTER TO ONE. There's no place for ONE."
  tab.click("Remove it's time to eat")
  expect refusals(tab) == [message]
  tab.click("Remove it's nearly bedtime")
  expect refusals(tab) == []
  tab.click("Undo")
  expect refusals(tab) == [message]
}

test "a refused name's message outlasts a color, and goes when a name is next entered" {
  set_time_limit(120s)
  tab = open_at(9, 0)
  enter(tab, :name, "IVY!")
  expect refusals(tab) == ["“IVY!” is already hidden."]
  tab.click("Berry")
  expect refusals(tab) == ["“IVY!” is already hidden."]
  enter(tab, :name, "Bob")
  expect refusals(tab) == []
}

test "a name that's refused as another tab keeps the face has its message once that's undone" {
  tab = open_saved(small_design())
  tab.store(:local, "design", json.encode(with_face_kept(small_design())), is_heard: false)
  enter(tab, :name, "!!!")
  expect tab.is_visible("Another tab has kept this face, so its names can't change.")
  expect not tab.is_visible("A name needs at least one letter.")
  tab.click("Undo")
  expect refusals(tab) == ["A name needs at least one letter."]
}

test "the dialog's refusal outlasts another tab's change, and goes at the next key" {
  kept = with_face_kept(small_design())
  tab = open_saved(kept)
  add_span(tab, "09:00", "09:30", "zoo")
  tab.store(:local, "design", json.encode(Design { ..kept, finish: :berry }))
  expect tab.count(css(".wall .finish-berry")) == 1
  expect refusals(tab) == ["At 09:00 this face can't say ZOO. There's no place for ZOO."]
  tab.type("What you say", "zo")
  expect refusals(tab) == []
}
