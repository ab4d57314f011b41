import json
import test_tabs { BrowserTab, css, open_blank_tab }
import ../rules/design { Finish }
import ../rules/wording { Hourly }

with test_tabs

// A color is the one change that doesn't wait for a clock to grow.
type Step = paint_here(Finish) | paint_elsewhere(Finish) | undo_elsewhere | redo_elsewhere
type Steps = List<Step> where it.size <= 8

// The clock has one word, so that it grows quickly.
fn open_colors() -> BrowserTab {
  var small = first_design()
  small.recipe.wording.hourly = [Hourly { from: 0, saying: "tea" }]
  small.recipe.wording.spans = []
  small.recipe.names = []
  tab = open_blank_tab()
  tab.store(:local, "design", json.encode(small))
  tab.visit("/")
  tab.click("Shape & names")
  tab
}

fn color(tab: BrowserTab) -> Text { tab.texts(css(".tiles [aria-pressed='true']"))[1] }

fn click_if_enabled(tab: BrowserTab, button: Str) {
  if not tab.is_disabled(button) { tab.click(button) }
}

test "Undo and Redo pass through every design that a tab has shown, whoever made it" (
  steps: Steps,
) {
  set_time_limit(120s)
  (here, elsewhere) = (open_colors(), open_colors())
  var shown: List<Text> = [color(here)]
  for step in steps {
    match step {
      :paint_here(finish) => here.click(finish.title)
      :paint_elsewhere(finish) => elsewhere.click(finish.title)
      :undo_elsewhere => click_if_enabled(elsewhere, "Undo")
      :redo_elsewhere => click_if_enabled(elsewhere, "Redo")
    }

    if shown.last() != some(color(here)) { shown.push(color(here)) }
  }

  for earlier in shown.reversed()[1..] {
    here.click("Undo")
    expect (color(here), color(elsewhere)) == (earlier, earlier)
  }

  expect here.is_disabled("Undo")
  for later in shown[1..] {
    here.click("Redo")
    expect (color(here), color(elsewhere)) == (later, later)
  }
}
