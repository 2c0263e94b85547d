import test_tabs { css }
import ../helpers { booth_of, open_booth }
import ../rules/samples { gem }
import ../rules/tumble { Tumble }

with test_tabs

test "the newest pattern comes first, with each ring in its color" {
  var booth = booth_of([gem(0, :ruby, 0.0, 240.0), gem(1, :green, 0.0, 930.0)])
  _ = booth.show(Tumble { motion: :nudge, seed: 1 })
  booth.set_aside(1)
  _ = booth.show(Tumble { motion: :nudge, seed: 2 })
  tab = open_booth(booth)
  expect tab.name_of(css(".lately li:nth-child(1) svg")).ends_with("no rim, 6 reflections")
  expect tab.name_of(css(".lately li:nth-child(2) svg")).ends_with("green rim, 6 reflections")

  // The rim is drawn first, and the heart last.
  older = ".lately li:nth-child(2) circle"
  expect tab.attribute(css("{older}:first-of-type"), "fill") == "hsl(138 72% 40%)"
  expect tab.attribute(css("{older}:last-of-type"), "fill") == "hsl(351 96% 48%)"
}
