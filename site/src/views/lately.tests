import test_tabs { css }
import ../helpers { open_booth, saved_booth, turn }
import ../rules/booth { booth_of, booth_with }
import ../rules/samples { gem }
import ../rules/tumble { Tumble }

with test_tabs

test "the newest pattern comes first, with each ring in its color" {
  var booth = booth_of([gem(0, :ruby, 0.0, 240.0), gem(1, :green, 0.0, 930.0)])
  _ = booth.show(Tumble { motion: :nudge, seed: 1 })
  booth.set_aside(1)
  _ = booth.show(Tumble { motion: :nudge, seed: 2 })
  tab = open_booth(booth)
  expect tab.name_of(css(".lately li:nth-child(1) svg")).ends_with("no rim, 6 reflections")
  expect tab.name_of(css(".lately li:nth-child(2) svg")).ends_with("green rim, 6 reflections")

  // The rim is drawn first, and the heart last.
  older = ".lately li:nth-child(2) circle"
  expect tab.attribute(css("{older}:first-of-type"), "fill") == "hsl(138 72% 40%)"
  expect tab.attribute(css("{older}:last-of-type"), "fill") == "hsl(351 96% 48%)"
}

test "a badge gives the reflections that its peep had, whatever is fitted now" {
  tab = open_booth(booth_with(100))
  expect tab.texts(css(".lately")) == ["Seen lately"]
  turn(tab)
  tab.click("Buy 8 reflections for $1.00")
  turn(tab)
  numbers: List<Text> = ["8", "6", "", "", "", "", "", "", "", "", "", ""]
  expect tab.texts(css(".lately li")) == numbers
  tab.click("Fit 6 reflections")
  expect saved_booth(tab).mirrors == :six and tab.texts(css(".lately li")) == numbers
  tab.reload()
  expect tab.texts(css(".lately li")) == numbers
}
