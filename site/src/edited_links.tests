// A link can hold anything, and so can the browser's storage.
import test_tabs { becomes_true, open_tab }
import ./helpers { open_saved, rows, small_design, with_face_kept }
import ./rules/design { Design, first_design }
import ./rules/grow
import ./rules/wording { Hourly }

with test_tabs

fn saying(hourly: [Hourly]) -> Design {
  var small = small_design()
  small.recipe.wording.hourly = hourly
  small
}

fn with_a_word_in_one_cell() -> Design {
  var edited = with_face_kept(first_design())
  if edit edited.kept is some(kept) {
    expect kept.grid.rows[2].filter_map(cell => cell).join("") == "GONEARLYGTYN"
    kept.grid.rows[2][8] = "FART"
  }

  edited
}

test "a design that the page couldn't have made is no clock, in a link or saved" {
  set_time_limit(120s)
  edited = match each("bracket", "minute", "cell") {
    "bracket" => saying([Hourly { from: 0, saying: "[time] now" }])
    "minute" =>
      saying([Hourly { from: 0, saying: "tea now" }, Hourly { from: 0, saying: "cake later" }])
    else => with_a_word_in_one_cell()
  }

  expect open_tab("/#clock={edited.code()}").is_visible("This link has no clock in it")
  tab = open_saved(edited)
  expect rows(tab)[..3] == ["ITSHOESFARIN", "TOOQUARTERVA", "GONEARLYGTYN"]
  expect not tab.is_disabled("Regrow")
}

test "a link whose cells have marks, or that's older and has a fraction, opens with its face" {
  set_time_limit(120s)
  made =
    saying([Hourly { from: 0, saying: each("tea at 4\u{fe0f}\u{20e3}", "क्षमा", "½ past four") }])
  face = (grow.grow(made.recipe) else panic("it fits")).face
  tab = open_tab("/#clock={each(made, with_face_kept(made)).code()}")
  expect becomes_true(5s, () => not rows(tab, ".big-clock").is_empty())
  expect rows(tab, ".big-clock") == face.grid.rows.map(row => row.filter_map(cell => cell).join(""))
}
