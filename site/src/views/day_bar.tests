import test_tabs { css, wait }
import ../helpers { add_span, lit, open_at }

with test_tabs

test "the slider holds the clock at another time, until it's sent back to now" {
  tab = open_at(9, 0)
  expect tab.is_disabled("Back to now")
  tab.type("Time of day", "495")
  wait(5m)
  expect lit(tab) == "SHOES ON NOW"
  expect tab.texts(css(".caption > *")) == ["08:15", "shoes on now"]
  tab.click("Back to now")
  expect lit(tab) == "ITS A BIT PAST NINE"
}

test "playing goes from each phrase to the next, and stops when the slider is moved" {
  tab = open_at(16, 36)
  tab.click("Play the day")
  expect lit(tab) == "ITS NEARLY TEATIME"
  wait(900ms)
  expect lit(tab) == "ITS TEATIME"
  tab.click("Pause")
  wait(5s)
  expect lit(tab) == "ITS TEATIME"
  tab.click("Play the day")
  tab.type("Time of day", "1439")
  wait(5s)
  expect lit(tab) == "ITS WAY PAST BEDTIME"
}

test "the special times are marked along the day" {
  tab = open_at(9, 0)
  expect tab.count(css(".sky rect")) == 8
  expect tab.attribute(css(".sky rect[x='0']"), "width") == "60"
  expect tab.attribute(css(".sky rect[x='1020']"), "width") == "40"
}

test "a special time's mark begins where it first shows, and [time] doesn't break it up" {
  set_time_limit(120s)
  tab = open_at(9, 0)
  add_span(tab, "16:40", "18:00", "[time] at home")
  expect tab.texts(css(".caption time")) == ["17:40"]
  expect lit(tab) == "ITS GONE HALF PAST FIVE AT HOME"
  expect tab.count(css(".sky rect")) == 9
  expect tab.attribute(css(".sky rect[x='1060']"), "width") == "20"
}
