// Links that are cut short or edited by hand. The browser's storage can hold the same things.
import json
import test_tabs { becomes_true, css, open_tab }
import ./helpers {
  let_it_grow, link_from, lit, open_at, open_saved, rows, rows_of, small_design, with_face_kept,
}
import ./rules/design { Design, first_design }
import ./rules/wording { Hourly, Span }

with test_tabs

fn with_two_phrases_at_one_minute() -> Design {
  var edited = small_design(saying: "tea now")
  edited.recipe.wording.hourly.push(Hourly { from: 0, saying: "cake later" })
  edited
}

fn with_a_word_in_one_cell() -> Design {
  var edited = with_face_kept(first_design())
  if edit edited.kept is some(kept) {
    expect kept.grid.rows[2].filter_map(cell => cell).join("") == "GONEARLYGTYN"
    kept.grid.rows[2][8] = "FART"
  }

  edited
}

test "a design that the page couldn't have made is no clock, in a link or saved" {
  set_time_limit(120s)
  edited = match each("bracket", "minute", "cell") {
    "bracket" => small_design(saying: "[time] now")
    "minute" => with_two_phrases_at_one_minute()
    else => with_a_word_in_one_cell()
  }

  expect open_tab("/#clock={edited.code()}").is_visible("This link has no clock in it")
  tab = open_saved(edited)
  expect rows(tab)[..3] == ["ITSHOESFARIN", "TOOQUARTERVA", "GONEARLYGTYN"]
  expect not tab.is_disabled("Regrow")
}

test "a link whose cells have marks, or that's older and has a fraction, opens with its face" {
  set_time_limit(120s)
  made = small_design(saying: each("tea at 4\u{fe0f}\u{20e3}", "क्षमा", "½ past four"))
  tab = open_tab("/#clock={each(made, with_face_kept(made)).code()}")
  expect becomes_true(5s, () => not rows(tab, ".big-clock").is_empty())
  expect rows(tab, ".big-clock") == rows_of(made)
}

test "a link or a saved design whose kept face can't say its phrases has no clock in it" {
  set_time_limit(120s)
  var forged = with_face_kept(first_design())
  forged.recipe.wording.spans[1].saying = "boots on now"
  tab = open_at(8, 15, address: "/#clock={forged.code()}")
  expect tab.is_visible("This link has no clock in it")
  tab.store(:local, "design", json.encode(forged))
  tab.visit("/")
  let_it_grow(tab)
  expect lit(tab) == "SHOES ON NOW" and not tab.is_disabled("Regrow")
}

test "a saved design that breaks the limits gives way to the first one" {
  tab = open_at(9, 0)
  tab.click("Regrow")
  saved = tab.stored(:local, "design") else panic("nothing was saved")
  tab.store(:local, "design", saved.replace("it's [next] o'clock", "?"))
  tab.reload()
  let_it_grow(tab)
  expect lit(tab) == "ITS NINE OCLOCK"
}

test "a link that has been cut short says so" {
  tab = open_at(9, 0)
  tab.visit(link_from(tab).first_bytes(200))
  expect tab.is_visible("This link has no clock in it")
}

test "a link whose blanks swell into hundreds of words, or one huge word, says that it won't fit" {
  set_time_limit(120s)
  var swollen = first_design()
  edit wording = swollen.recipe.wording
  wording.hour_names[9] = each("a b c d e f g h", "abcdefghijklmnop")
  wording.hourly = [Hourly { from: 0, saying: "[hour]".repeat(10) }]
  wording.spans = [Span { from: 540, until: 550, saying: "[time]".repeat(10) }]
  swollen.recipe.shape = :heart
  tab = open_at(9, 0, address: "/#clock={swollen.code()}")
  expect becomes_true(20s, () => tab.is_visible("This clock's words didn't fit in any grid."))
}

test "a link's special times may have a stray bracket, or the same times as each other" {
  set_time_limit(120s)
  var edited = first_design()
  edited.recipe.wording.spans = [
    Span { from: 540, until: 570, saying: "tea [soon]" },
    Span { from: 540, until: 570, saying: "cake" },
  ]
  tab = open_at(9, 0, address: "/#clock={edited.code()}")
  expect becomes_true(20s, () => lit(tab, ".big-clock") == "TEA SOON")
  tab.click("Edit a copy")
  expect tab.texts(css("li:has(.badge) .saying")) == ["cake"] and tab.is_visible("Never shows")
}
