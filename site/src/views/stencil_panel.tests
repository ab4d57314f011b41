import json
import random
import test_tabs { BrowserTab, becomes_true, css }
import ../helpers {
  add_span, attributes, click_all, click_if_enabled, download, drawn, let_it_grow, link_from,
  open_at, open_saved, small_design,
}
import ../rules/lettering

with test_tabs

test "the stencil has just the letters of the clock that's on show, in the same cells" {
  set_time_limit(120s)
  tab = open_at(9, 0)
  tab.click("Stencil")
  tab.click("Regrow")
  expect tab.is_disabled("Download the stencil")
  let_it_grow(tab)
  tab.click("Download the stencil")
  tab.click("Phrases")
  paths = drawn(tab, ".wall", ".cell")
    .filter_map(cell => lettering.path(cell.letter, cell.row, cell.column))
  file = tab.downloads()[0].text()
  expect paths.size == 144
  expect file.lines().filter(line => line.starts_with("<path d=")).join("")
    == paths.map(path => "<path d=\"{path}\"/>").join("")
}

test "the settings reach the measurements and the file" {
  tab = open_at(9, 0)
  tab.click("Stencil")
  tab.type("Width", "670")
  tab.click("Outlines")
  tab.click("Mirror it, to cut from the back")
  expect tab.texts(css("#measures")) == ["670 by 670.0 mm, with a letter every 50.0 mm"]
  tab.click("Download the stencil")
  file = tab.downloads()[0].text()
  expect file.contains(`width="670mm"`) and file.contains(`scale(-1 1)" fill="none"`)
}

test "letters that can't be cut are named, and the plan has their phrase" {
  tab = open_at(9, 0)
  add_span(tab, "10:00", "10:30", "чай")
  tab.click("Stencil")
  expect tab.has_text(css(".alert"), "The stencil alphabet has no А Й Ч.")
  tab.click("Download the lighting plan")
  expect tab.downloads()[0].text().contains("\n10:00,ЧАЙ,R")
}

test "the picture that's printed has the same cuts as the file, in a shape that isn't square" {
  set_time_limit(120s)
  tab = open_at(9, 0)
  click_all(tab, ["Shape & names", "Wide", "Stencil", "Mirror it, to cut from the back"])
  let_it_grow(tab)
  tab.type("Width", "870")
  expect tab.texts(css("#measures")) == ["870 by 520.0 mm, with a letter every 50.0 mm"]
  expect tab.attribute(css(".sheet > g"), "transform") == "translate(1600 0) scale(-1 1)"
  tab.click("Download the stencil")
  file = tab.downloads()[0].text()
  cuts = file.split_text(" d=\"").list()[1..].map(rest => "{rest.cut('"').0}")
  expect attributes(tab, ".sheet > g", "path", "d") == cuts
}

test "a printout has only the stencil, which fills the page without running off it" {
  set_time_limit(120s)
  tab = open_at(9, 0)
  tab.click("Stencil")

  // The message that this leaves on the screen mustn't be printed over the letters.
  tab.click("Copy a link")
  expect becomes_true(5s, () => tab.screen().contains("Copied."))
  tab.set_printing(true)
  expect tab.screen() == "at /\n(The stencil)"

  // These are A4 inside its margins, upright and on its side.
  for (width, height) in [(718, 1047), (1047, 718)] {
    tab.resize(width, height)
    plate = tab.bounding_box(css(".sheet path:first-child"))
    expect plate.x >= -1.0 and plate.x + plate.width <= F64(width + 1)
    expect plate.y >= -1.0 and plate.y + plate.height <= F64(height + 1)
    expect plate.width > 0.9 * 718.0 and (plate.width - plate.height).abs() < 1.0
  }
}

test "the stencil keeps its size and mirroring after a look at the full-screen clock" {
  set_time_limit(120s)
  tab = open_at(9, 0)
  tab.click("Stencil")
  tab.type("Width", "670")
  tab.click("Mirror it, to cut from the back")
  click_all(tab, ["Full screen", "Back to the workshop", "Stencil"])
  expect tab.value("Width") == "670"
  expect tab.is_checked("Mirror it, to cut from the back")
}

test "the plan begins with the mark that tells a spreadsheet how its accents are written" {
  tab = open_at(9, 0)
  add_span(tab, "10:00", "10:30", "café")
  tab.click("Stencil")
  tab.click("Download the lighting plan")
  file = tab.downloads()[0].body
  expect file.starts_with("\u{feff}from,phrase,letters\n")
  expect file.find_bytes("\n10:00,CAFÉ,R") is not none
}

const mirror = "Mirror it, to cut from the back"

fn set_wide_outlines_mirrored(tab: BrowserTab) {
  tab.click("Stencil")
  tab.type("Width", "670")
  tab.click("Outlines")
  tab.click(mirror)
}

// Checks the controls, the picture that's printed, and the file that's downloaded.
fn expect_settings(tab: BrowserTab, width: Int, style: Str, is_mirrored: Bool) {
  let_it_grow(tab)
  tab.click("Stencil")
  expect tab.value("Width") == "{width}" and tab.is_checked(mirror) == is_mirrored
  expect tab.texts(css(".segmented [aria-pressed='true']")) == [style]
  scale = if is_mirrored { "scale(-1 1)" } else { "scale(1 1)" }
  fill = if style == "Solid" { "#fff" } else { "none" }
  expect (tab.attribute(css(".sheet > g"), "transform") else "").ends_with(scale)
  expect tab.attribute(css(".sheet > g"), "fill") == fill
  file = download(tab, "Download the stencil")
  expect file.contains("width=\"{width}mm\"") and file.contains("{scale}\" fill=\"{fill}\"")
}

test "the settings outlast a reload, another example, and Undo" {
  set_time_limit(120s)
  tab = open_at(9, 0)
  set_wide_outlines_mirrored(tab)
  tab.reload()
  expect_settings(tab, 670, "Outlines", true)
  expect tab.texts(css("#measures")) == ["670 by 670.0 mm, with a letter every 50.0 mm"]
  click_all(tab, ["Phrases", "Start from an example", "The station clock"])
  expect_settings(tab, 670, "Outlines", true)
  tab.click("Undo")
  expect_settings(tab, 670, "Outlines", true)
}

// Opening two tabs is slow, so this draws a few long sessions in place of many short ones.
test "each tab's stencil has the settings that were last chosen in any tab, whatever else is done" {
  set_time_limit(120s)
  var rng = random.new(each(0..3))
  tabs = [open_saved(small_design()), open_saved(small_design())]
  var width = 300, style = "Solid", is_mirrored = false
  for _ in 0..25 {
    tab = tabs[rng.below(2)]
    tab.click("Stencil")
    match rng.below(7) {
      0 => {
        width = 100 + 10 * rng.below(91)
        tab.type("Width", "{width}")
      }
      1 => {
        style = ["Solid", "Outlines"][rng.below(2)]
        tab.click(style)
      }
      2 => {
        is_mirrored = not is_mirrored
        tab.click(mirror)
      }
      3 | 4 => tab.reload()
      5 => tab.click("Regrow")
      else => click_if_enabled(tab, "Undo")
    }

    for seen in tabs { expect_settings(seen, width, style, is_mirrored) }
  }
}

test "the settings make no step for Undo, and aren't in a link" {
  set_time_limit(120s)
  tab = open_at(9, 0)
  link = link_from(tab)
  set_wide_outlines_mirrored(tab)
  expect tab.is_disabled("Undo")
  expect link_from(tab) == link
  friend = open_at(9, 0, address: link, browser: "phone")
  friend.click("Edit a copy")
  expect_settings(friend, 300, "Solid", false)
}

test "the settings stay when a link replaces the clock" {
  tab = open_saved(small_design())
  set_wide_outlines_mirrored(tab)
  var gift = small_design()
  gift.recipe.shape = :heart
  tab.visit("/#clock={gift.code()}")
  tab.click("Edit a copy")
  tab.click("Replace")
  expect_settings(tab, 670, "Outlines", true)
}

test "settings that can't be read give way to the first ones, and the design is left alone" {
  set_time_limit(120s)
  tab = open_saved(small_design())
  set_wide_outlines_mirrored(tab)
  saved = tab.stored(:local, "stencil") else panic("nothing was saved")
  for damaged in [saved.first_bytes(9), saved.replace("670", "5"), saved.replace("cuts", "knit")] {
    tab.store(:local, "stencil", damaged)
    tab.reload()
    expect_settings(tab, 300, "Solid", false)
  }

  tab.click("Outlines")
  tab.reload()
  expect_settings(tab, 300, "Outlines", false)
  expect tab.stored(:local, "design") == json.encode(small_design())
}

test "settings that the browser can't save last while the page is open, over any that it did" {
  set_time_limit(120s)
  tab = open_saved(small_design())
  if each(false, true) {
    tab.click("Stencil")
    tab.type("Width", "450")
  }

  tab.set_storage_full(true)
  set_wide_outlines_mirrored(tab)
  click_all(tab, ["Regrow", "Full screen", "Back to the workshop"])
  expect_settings(tab, 670, "Outlines", true)
}
