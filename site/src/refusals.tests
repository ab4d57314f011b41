// What the face can't say is refused as it's typed.
import json
import test_tabs
import ./helpers {
  Field, add_span, click_all, enter, let_it_grow, lit, open_at, open_saved, refusals, rows, saved,
}
import ./rules/design { Design, first_design }
import ./rules/examples
import ./rules/recipe { Recipe }
import ./rules/wording { Hourly, Span, Wording }

with test_tabs

test "a fraction is refused, and the dialog stays open for it to be spelled out" {
  tab = open_at(9, 10)
  add_span(tab, "09:00", "09:30", "½ past four")
  expect refusals(tab) == ["The face can't show “½”. Write it in letters or plain digits."]
  expect tab.value("What you say") == "½ past four"
  expect tab.is_disabled("Undo")
  tab.type("What you say", "half past four")
  tab.click("Save")
  let_it_grow(tab)
  tab.type("Time of day", "550")
  expect lit(tab) == "HALF PAST FOUR"
}

test "an hour can't be named Ⅸ, but it can be named IX" {
  tab = open_at(9, 0)
  enter(tab, :hour(9), "Ⅸ")
  expect refusals(tab) == ["The face can't show “Ⅸ”. Write it in letters or plain digits."]
  let_it_grow(tab)
  expect lit(tab) == "ITS NINE OCLOCK"
  enter(tab, :hour(9), "IX")
  let_it_grow(tab)
  expect lit(tab) == "ITS IX OCLOCK"
}

test "Hebrew is refused, and of that and a fraction the first is named" {
  tab = open_at(9, 0)
  enter(tab, :hourly_phrase(15), "שלום ¼ [hour]")
  expect refusals(tab) == ["The face reads left to right, so it can't show “ש”."]
  tab.type("What you say", "¼ שלום [hour]")
  tab.click("Save")
  expect refusals(tab) == ["The face can't show “¼”. Write it in letters or plain digits."]
}

test "a name in Arabic isn't hidden" {
  tab = open_at(9, 0)
  enter(tab, :name, "سارة")
  expect refusals(tab) == ["The face reads left to right, so it can't show “س”."]
  expect saved(tab).recipe.names == ["Nana", "Oscar", "Ivy"]
}

test "wherever words are typed, what's refused isn't saved and makes no step for Undo" {
  set_time_limit(120s)
  (text, message) = each(
    ("Al ²", "The face can't show “²”. Write it in letters or plain digits."),
    ("Al שרה", "The face reads left to right, so it can't show “ש”."),
  )
  field = each(
    Field.special_time("09:00", "09:30"),
    :hourly_phrase(15),
    :hour(9),
    :name,
    :correction("Oscar"),
  )
  tab = open_at(9, 0)
  enter(tab, field, text)
  expect refusals(tab) == [message]
  expect tab.is_disabled("Undo")
  stored = tab.stored(:local, "design")
  expect stored is none or stored == json.encode(first_design())
}

test "punctuation, emoji and other alphabets are accepted" {
  set_time_limit(120s)
  (text, spelled) = each(
    ("tea, 1/2 past 4! ☕", "TEA 1 2 PAST 4"),
    ("пора спать", "ПОРА СПАТЬ"),
    ("saat İkİ", "SAAT İKİ"),
  )
  tab = open_at(9, 0)
  add_span(tab, "09:00", "09:30", text)
  expect lit(tab) == spelled
}

fn older_design() -> Design {
  wording = Wording {
    hourly: [Hourly { from: 0, saying: "it's [hour]" }],
    spans: [Span { from: 540, until: 570, saying: "½ past four" }],
    hour_names: examples.english_hours,
  }

  Design { recipe: Recipe { wording, shape: :square, names: ["שרה"], seed: 1 }, finish: :ink }
}

test "an older design opens with the same face, whether it was saved or is in a link" {
  set_time_limit(120s)
  tab = if each(true, false) {
    open_saved(older_design())
  } else {
    linked = open_at(9, 0, address: "/#clock={older_design().code()}")
    linked.click("Edit a copy")
    linked
  }

  let_it_grow(tab)
  expect rows(tab)[3..] == ["EIGHTWOT", "PASTHREE", "FOURFIVE", "TWELVEPN", "SEVENONE"]
  tab.type("Time of day", "550")
  expect lit(tab) == "PAST FOUR"
}

test "an older line or name stays while others change, and is refused only if it's saved again" {
  set_time_limit(120s)
  tab = open_saved(older_design())
  enter(tab, :name, "Ivy")
  expect refusals(tab).is_empty()
  tab.click("Phrases")
  enter(tab, :hourly_phrase(15), "gone [hour]")
  enter(tab, :hour(9), "IX")
  expect refusals(tab).is_empty()
  recipe = saved(tab).recipe
  expect recipe.names == ["שרה", "Ivy"]
  expect recipe.wording.spans == older_design().recipe.wording.spans
  expect recipe.wording.hourly.size == 2 and recipe.wording.hour_names[9] == "IX"
  tab.click("Change ½ past four")
  tab.click("Save")
  expect refusals(tab) == ["The face can't show “½”. Write it in letters or plain digits."]
  expect saved(tab).recipe == recipe
}

test "an older line or name can be removed" {
  tab = open_saved(older_design())
  click_all(tab, ["Remove ½ past four", "Shape & names", "Remove: שרה"])
  expect saved(tab).recipe.wording.spans.is_empty() and saved(tab).recipe.names.is_empty()
}
