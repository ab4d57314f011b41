// A refusal reaches the person, however they leave the field.
import json
import test_tabs { BrowserTab, css, open_blank_tab, wait }
import ./helpers {
  Field, click_all, enter, open_saved, refusals, small_design, type_in, with_face_kept,
}
import ./rules/design { first_design }
import ./rules/wording { Hourly }

with test_tabs

test "an hour that a kept face can't say is refused out loud, though the click leaves the panel" {
  set_time_limit(120s)
  tab = open_saved(with_face_kept(first_design()))
  tab.type("Word for 12", "noon")
  tab.click(each("Stencil", "Full screen"))
  expect tab.is_visible(
    "At 11:42 this face can't say ITS QUARTER TO NOON. There's no place for NOON."
  )
  tab.click(if tab.is_visible("Phrases") { "Phrases" } else { "Back to the workshop" })
  expect tab.value("Word for 12") == "twelve"
}

fn hide_by_leaving(name: Str, button: Str) -> BrowserTab {
  tab = open_saved(first_design())
  type_in(tab, :name, name)
  tab.click(button)
  tab
}

test "a name that's too long is refused out loud, though the click leaves the panel" {
  set_time_limit(120s)
  tab = hide_by_leaving("Great Grandma Josephine", each("Stencil", "Full screen"))
  expect tab.is_visible("“Great Grandma Josephine” is over 16 characters long.")
  tab.press("escape")
  expect tab.is_disabled("Undo")
}

test "a good name is hidden, with no message, by a click that leaves the panel" {
  set_time_limit(120s)
  tab = hide_by_leaving("Bob", "Stencil")
  expect tab.is_visible("Keep this face")
  expect not tab.screen().contains("Bob")
  tab.click("Shape & names")
  expect tab.is_visible("Remove: Bob")
}

test "a message that quotes a very long word still fits a phone" {
  set_time_limit(120s)
  tab = hide_by_leaving("W".repeat(60), "Stencil")
  tab.resize(390, 800)
  expect not tab.overflows_horizontally(css("[data-kind=error]"))
}

// Goes back to a small clock, with a step to undo and the full-screen clock behind it.
fn start_over(tab: BrowserTab, is_kept: Bool = false) {
  var small = small_design()
  small.recipe.wording.hourly.push(Hourly { from: 30, saying: "[hour]" })
  small.recipe.wording.hour_names = List.filled(12, "ten")
  small.recipe.names = ["Al", "Jo"]
  if is_kept { small = with_face_kept(small) }
  tab.store(:local, "design", json.encode(small))
  tab.visit("/#clock")

  // Any message from the last try has gone by then.
  wait(11s)
  click_all(tab, ["Back to the workshop", "Shape & names", "Berry"])
}

// Full screen is tried above, since it needs Chromium, which is slow.
type Exit = other_panel | undo | remove | dialog_or_color | tab_key | back

fn leave(tab: BrowserTab, field: Field, exit: Exit) {
  is_hour = field is :hour(_)
  match exit {
    :other_panel => tab.click("How it fits")
    :undo => tab.click("Undo")
    :remove => tab.click(if is_hour { "Remove tea" } else { "Remove: Jo" })
    :dialog_or_color => tab.click(if is_hour { "Add a special time" } else { "Ocean" })
    :tab_key => tab.press("tab")
    :back => tab.back()
  }
}

test "however a field is left, the page shows the message that Enter gives" {
  set_time_limit(120s)
  (field, is_kept, text, message) = each(
    (Field.hour(12), false, "Ⅻ", "The face can't show “Ⅻ”. Write it in letters or plain digits."),
    (Field.hour(12), true, "zoo", "At 00:30 this face can't say ZOO. There's no place for ZOO."),
    (Field.name, false, "JO!", "“JO!” is already hidden."),
    (Field.correction("Al"), false, "[Al]", "A name can't have square brackets."),
  )
  tab = open_blank_tab()
  start_over(tab, is_kept: is_kept)
  enter(tab, field, text)
  expect refusals(tab) == [message]
  expect tab.screen().split_text(message).list().size == 2
  for exit in Exit.all {
    start_over(tab, is_kept: is_kept)
    type_in(tab, field, text)
    expect not tab.screen().contains(message)
    leave(tab, field, exit)
    expect (exit, tab.is_visible(message)) == (exit, true)
  }
}

test "a good hour or name is saved, however its field is left" {
  set_time_limit(120s)
  field = each(Field.hour(12), :name)
  tab = open_blank_tab()
  for exit in Exit.all {
    start_over(tab)
    type_in(tab, field, "Bob")
    leave(tab, field, exit)
    if exit == :undo { tab.click("Redo") }
    expect (exit, tab.stored(:local, "design")?.contains("Bob")) == (exit, some(true))
  }
}

test "a name is refused out loud if another tab has only just kept the face" {
  tab = open_saved(small_design())
  tab.click("Shape & names")
  tab.store(:local, "design", json.encode(with_face_kept(small_design())), is_heard: false)
  tab.type("Names to hide", "Bob")
  tab.press("enter")
  expect tab.is_visible("Another tab has kept this face, so its names can't change.")
}
