// The example in README.md. If this has to change, so does that.
import test_tabs
import ./helpers { add_span, click_all, download, lit, open_at, refusals, rows }

with test_tabs

test "README.md's example goes from a phrase to a clock, a stencil and a kept face" {
  set_time_limit(120s)
  tab = open_at(9, 0)
  add_span(tab, "07:00", "07:20", "walk the dog")
  expect lit(tab) == "WALK THE DOG"
  expect rows(tab).join(" ")
    == "OSCARWALKITS WAYBITIMEFAR QUARTERSTOOI GONEARLYEATV HALFSPASTHEY "
      + "TWOTWELVESIX SEVENINEFIVE SHOESTENONEN TEATIMEIGHTA BEDTIMEFOURN ELEVENTHREEA NOWDOGOCLOCK"
  tab.click("Full screen")
  expect lit(tab, ".big-clock") == "ITS NINE OCLOCK"
  tab.press("escape")
  tab.click("Stencil")
  expect download(tab, "Download the stencil").contains(`width="300mm" height="300.0mm"`)
  expect download(tab, "Download the lighting plan")
    .contains("\n07:00,WALK THE DOG,R1L6-L9 R5L9-L11 R12L4-L6\n")
  click_all(tab, ["Keep this face", "Phrases"])
  add_span(tab, "18:00", "18:20", "walk the cat")
  expect refusals(tab) == ["At 18:00 this face can't say WALK THE CAT. There's no place for CAT."]
}
