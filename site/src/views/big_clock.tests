import json
import test_tabs { BrowserTab, becomes_true, css, open_blank_tab, wait }
import ../helpers { click_all, lit, open_at, small_design }
import ../rules/design { first_design }

with test_tabs

test "the full-screen clock keeps the real time, whatever was being tried, even after a reload" {
  set_time_limit(120s)
  tab = open_at(16, 59)
  tab.type("Time of day", "0")
  tab.click("Full screen")
  expect lit(tab, ".big-clock") == "ITS NEARLY TEATIME"
  tab.reload()
  wait(61s)
  expect lit(tab, ".big-clock") == "ITS TEATIME"
}

test "the button, Escape and Back each return to the workshop" {
  set_time_limit(120s)
  tab = open_at(9, 0)
  for way in ["button", "escape", "back"] {
    tab.click("Full screen")
    expect not tab.is_visible("Regrow")
    match way {
      "button" => tab.click("Back to the workshop")
      "escape" => tab.press("escape")
      else => tab.back()
    }

    expect tab.is_visible("Regrow")
  }
}

test "the buttons fade out, and come back at a touch" {
  set_time_limit(120s)
  tab = open_at(9, 0, address: "/#clock")
  wait(5s)
  expect tab.count(css(".resting")) == 1
  tab.click(css(".face"))
  expect tab.count(css(".resting")) == 0
}

fn open_tablet(address: Str) -> BrowserTab {
  tab = open_blank_tab()
  tab.add_touch_screen()
  tab.visit(address)
  tab
}

test "a tap where the button has faded only brings it back" {
  set_time_limit(120s)
  tab = open_tablet("/#clock")
  wait(6s)
  tab.tap("Back to the workshop")
  expect tab.address() == "/#clock" and tab.count(css(".resting")) == 0
  tab.tap("Back to the workshop")
  expect tab.is_visible("Regrow")
}

// All that any of the buttons changes.
fn situation(tab: BrowserTab) -> (Text, Text?, Int) {
  (tab.address(), tab.stored(:local, "design"), tab.count(css(":fullscreen")))
}

type Press = tap | unsteady_tap | tap_after_a_swipe | tap_with_the_focus | mouse | key

test "every button of a clock works at the first press, unless that's a tap while it's faded" {
  set_time_limit(120s)
  (address, buttons) = each(("/#clock", 1), ("/#clock={small_design().code()}", 3))
  button = css(".buttons button:nth-child({each(1..=buttons)})")
  tab = open_tablet("/#clock")
  for press in Press.all {
    tab.store(:local, "design", json.encode(first_design()))
    tab.visit("/")
    tab.visit(address)
    expect tab.count(css(".buttons button")) == buttons
    before = situation(tab)
    wait(6s)
    match press {
      :tap => tab.tap(button)
      :unsteady_tap => {
        tab.finger_down(button, 20, 10)
        tab.finger_move(button, 23, 12)
        wait(200ms)
        tab.finger_up()
      }
      :tap_after_a_swipe => {
        tab.finger_down(button, 20, 10)
        tab.finger_move(button, 20, 200)
        tab.finger_up()
        tab.tap(button)
      }
      :tap_with_the_focus => {
        tab.press_in(button, "shift")
        tab.tap(button)
      }
      :mouse => tab.click(button)
      :key => {
        tab.tap(css(".hung"))
        wait(6s)
        tab.press_in(button, "enter")
      }
    }

    if press is :tap | :unsteady_tap {
      wait(1s)
      expect (press, situation(tab)) == (press, before) and tab.count(css(".resting")) == 0
      tab.tap(button)
    }

    expect (press, becomes_true(2s, () => situation(tab) != before)) == (press, true)
  }
}

// The first line is the address, which gains a #.
fn on_show(tab: BrowserTab) -> Text { tab.screen().lines()[1..].join("\n") }

test "the workshop comes back just as it was left, on every panel" {
  set_time_limit(120s)
  tab = open_at(9, 0)
  tab.type("Time of day", "495")
  click_all(tab, [
    "Shape & names",
    "Ocean",
    "Stencil",
    "Outlines",
    "Mirror it, to cut from the back",
  ])
  tab.type("Width", "670")
  for panel in ["Phrases", "Shape & names", "How it fits", "Stencil"] {
    tab.click(panel)
    before = on_show(tab)
    tab.click("Full screen")
    tab.click("Back to the workshop")
    expect on_show(tab) == before
  }
}
