import random
import test_tabs { BrowserTab, css }
import ../helpers { click_if_enabled, open_saved, small_design }
import ../rules/design { Finish }

with test_tabs

fn open_colors() -> BrowserTab {
  tab = open_saved(small_design())
  tab.click("Shape & names")
  tab
}

fn color(tab: BrowserTab) -> Text { tab.texts(css(".tiles [aria-pressed='true']"))[1] }

// Opening two tabs is slow, so this draws a few long sessions in place of many short ones.
test "Undo and Redo pass through every design that a tab has shown, whoever made it" {
  set_time_limit(120s)
  var rng = random.new(each(0..4))
  (here, elsewhere) = (open_colors(), open_colors())
  var shown: List<Text> = [color(here)]
  for _ in 0..30 {
    picked = Finish.all[rng.below(Finish.all.size)]
    match rng.below(4) {
      0 => here.click(picked.title)
      1 => elsewhere.click(picked.title)
      2 => click_if_enabled(elsewhere, "Undo")
      else => click_if_enabled(elsewhere, "Redo")
    }

    if shown.last() != some(color(here)) { shown.push(color(here)) }
  }

  for earlier in shown.reversed()[1..] {
    here.click("Undo")
    expect (color(here), color(elsewhere)) == (earlier, earlier)
  }

  expect here.is_disabled("Undo")
  for later in shown[1..] {
    here.click("Redo")
    expect (color(here), color(elsewhere)) == (later, later)
  }
}
