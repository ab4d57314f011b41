// A link can hold anything, and so can the browser's storage.
import test_tabs { becomes_true, open_tab }
import ./helpers { open_saved, rows, rows_of, small_design, with_face_kept }
import ./rules/design { Design, first_design }
import ./rules/wording { Hourly }

with test_tabs

fn with_two_phrases_at_one_minute() -> Design {
  var edited = small_design(saying: "tea now")
  edited.recipe.wording.hourly.push(Hourly { from: 0, saying: "cake later" })
  edited
}

fn with_a_word_in_one_cell() -> Design {
  var edited = with_face_kept(first_design())
  if edit edited.kept is some(kept) {
    expect kept.grid.rows[2].filter_map(cell => cell).join("") == "GONEARLYGTYN"
    kept.grid.rows[2][8] = "FART"
  }

  edited
}

test "a design that the page couldn't have made is no clock, in a link or saved" {
  set_time_limit(120s)
  edited = match each("bracket", "minute", "cell") {
    "bracket" => small_design(saying: "[time] now")
    "minute" => with_two_phrases_at_one_minute()
    else => with_a_word_in_one_cell()
  }

  expect open_tab("/#clock={edited.code()}").is_visible("This link has no clock in it")
  tab = open_saved(edited)
  expect rows(tab)[..3] == ["ITSHOESFARIN", "TOOQUARTERVA", "GONEARLYGTYN"]
  expect not tab.is_disabled("Regrow")
}

test "a link whose cells have marks, or that's older and has a fraction, opens with its face" {
  set_time_limit(120s)
  made = small_design(saying: each("tea at 4\u{fe0f}\u{20e3}", "क्षमा", "½ past four"))
  tab = open_tab("/#clock={each(made, with_face_kept(made)).code()}")
  expect becomes_true(5s, () => not rows(tab, ".big-clock").is_empty())
  expect rows(tab, ".big-clock") == rows_of(made)
}
