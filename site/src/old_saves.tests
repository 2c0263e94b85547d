// Games that earlier versions saved. Their text is as those versions wrote it, so never edit it.
import json
import test_tabs { css, role }
import ./helpers { open_booth, purse, saved_booth, warns_of_lost_game }
import ./rules/booth { Booth }
import ./rules/samples { forge }

with test_tabs

// The page wrote this before it had pins or commissions. Its one peep has the farmer's pattern.
const older_save: List<Text> = [
  `{"purse":11,"shards":[{"piece":{"id":1,"glass":{"color":"green","cut":"slab"},`,
  `"at":{"x":235.38453805096057,"y":330.46077931426305},"angle":3.401245851660041},`,
  `"is_in_chamber":true,"record":{"earned":3,"recent":[{"share":3,"gain":2,"bright_area":141,`,
  `"mud_area":0}]}},{"piece":{"id":2,"glass":{"color":"amber","cut":"petal"},`,
  `"at":{"x":241.14113616645105,"y":860.6560172938259},"angle":3.5224744762088203},`,
  `"is_in_chamber":true,"record":{"earned":4,"recent":[{"share":4,"gain":2,"bright_area":201,`,
  `"mud_area":0}]}},{"piece":{"id":3,"glass":{"color":"aqua","cut":"sliver"},`,
  `"at":{"x":-320.501679269578,"y":699.4597063002499},"angle":2.3060464401137377},`,
  `"is_in_chamber":true,"record":{"earned":3,"recent":[{"share":3,"gain":2,"bright_area":118,`,
  `"mud_area":0}]}}],"mirrors":"six","owned_mirrors":["six"],"lamp":"candle",`,
  `"has_clockwork":false,"next_viewer":"strongman","memory":{"patterns":[{"mirrors":"six",`,
  `"heart":"green","middle":"aqua","rim":"amber"}]},"album":{"peeps":[{"number":1,`,
  `"viewer":"farmer","scene":{"pieces":[{"id":1,"glass":{"color":"green","cut":"slab"},`,
  `"at":{"x":235.38453805096057,"y":330.46077931426305},"angle":3.401245851660041},{"id":2,`,
  `"glass":{"color":"amber","cut":"petal"},"at":{"x":241.14113616645105,"y":860.6560172938259},`,
  `"angle":3.5224744762088203},{"id":3,"glass":{"color":"aqua","cut":"sliver"},`,
  `"at":{"x":-320.501679269578,"y":699.4597063002499},"angle":2.3060464401137377}],`,
  `"mirrors":"six","lamp":"candle"},"pattern":{"mirrors":"six","heart":"green","middle":"aqua",`,
  `"rim":"amber"},"receipt":{"lines":[{"reason":"door","cents":1},{"reason":{"clear":"green"},`,
  `"cents":2},{"reason":{"clear":"amber"},"cents":2},{"reason":{"clear":"aqua"},"cents":2},`,
  `{"reason":{"favorite":"green"},"cents":2},{"reason":"fresh","cents":2}],"total":11}}]},`,
  `"last_peep":{"number":1,"viewer":"farmer","scene":{"pieces":[{"id":1,"glass":{"color":"green",`,
  `"cut":"slab"},"at":{"x":235.38453805096057,"y":330.46077931426305},"angle":3.401245851660041},`,
  `{"id":2,"glass":{"color":"amber","cut":"petal"},"at":{"x":241.14113616645105,`,
  `"y":860.6560172938259},"angle":3.5224744762088203},{"id":3,"glass":{"color":"aqua",`,
  `"cut":"sliver"},"at":{"x":-320.501679269578,"y":699.4597063002499},`,
  `"angle":2.3060464401137377}],"mirrors":"six","lamp":"candle"},"pattern":{"mirrors":"six",`,
  `"heart":"green","middle":"aqua","rim":"amber"},"receipt":{"lines":[{"reason":"door",`,
  `"cents":1},{"reason":{"clear":"green"},"cents":2},{"reason":{"clear":"amber"},"cents":2},`,
  `{"reason":{"clear":"aqua"},"cents":2},{"reason":{"favorite":"green"},"cents":2},`,
  `{"reason":"fresh","cents":2}],"total":11}},"peep_count":1,"takings":11,"next_id":4}`,
]

test "an older saved game keeps everything, and has one unused pin and no commission filled" {
  tab = open_booth(Booth())
  tab.store(:local, "booth", older_save.join(""))
  tab.reload()
  expect not warns_of_lost_game(tab) and purse(tab) == "11¢" and tab.is_visible("1 of 1 pin spare")
  expect tab.is_visible(role(:img, "green heart, aqua middle, amber rim, 6 reflections"))
  tab.click("Album")
  expect tab.texts(css(".gallery li b")) == ["11¢"]
  tab.click("Commissions")
  expect tab.texts(css(".offer h4"))[0] == "Farmer 30¢" and tab.count(css(".slip, .missed")) == 0

  var saved_again = json.encode(saved_booth(tab))
  for added in [`"is_pinned":false,`, `"has_jar":false,`, `"pins":1,`, `"orders":{"filled":[]},`] {
    saved_again = forge(saved_again, added, "")
  }

  expect saved_again == older_save.join("")
}

// The rules wrote this before there was a tip jar. Its one peep filled the farmer's commission.
const save_before_jar: List<Text> = [
  `{"purse":38,"shards":[{"piece":{"id":1,"glass":{"color":"green","cut":"gem"},"at":{"x":0,`,
  `"y":350},"angle":0},"is_in_chamber":true,"is_pinned":true,"record":{"earned":3,`,
  `"recent":[{"share":3,"gain":2,"bright_area":162,"mud_area":0}]}},{"piece":{"id":2,`,
  `"glass":{"color":"amber","cut":"gem"},"at":{"x":-105.8053931209514,"y":854.1984220187877},`,
  `"angle":0.332872324184714},"is_in_chamber":true,"is_pinned":false,"record":{"earned":4,`,
  `"recent":[{"share":4,"gain":2,"bright_area":178,"mud_area":0}]}}],"mirrors":"six",`,
  `"owned_mirrors":["six","eight","ten","twelve","sixteen","twenty_four"],"lamp":"candle",`,
  `"has_clockwork":false,"pins":1,"next_viewer":"constable",`,
  `"memory":{"patterns":[{"mirrors":"six","heart":"green","middle":"green","rim":"amber"}]},`,
  `"album":{"peeps":[{"number":1,"viewer":"farmer","scene":{"pieces":[{"id":1,`,
  `"glass":{"color":"green","cut":"gem"},"at":{"x":0,"y":350},"angle":0},{"id":2,`,
  `"glass":{"color":"amber","cut":"gem"},"at":{"x":-105.8053931209514,"y":854.1984220187877},`,
  `"angle":0.332872324184714}],"mirrors":"six","lamp":"candle"},"pattern":{"mirrors":"six",`,
  `"heart":"green","middle":"green","rim":"amber"},"receipt":{"lines":[{"reason":"door",`,
  `"cents":1},{"reason":{"clear":"green"},"cents":2},{"reason":{"clear":"amber"},"cents":2},`,
  `{"reason":{"favorite":"green"},"cents":1},{"reason":"fresh","cents":2}],"total":8}}]},`,
  `"orders":{"filled":[{"commission":"farmer","peep":{"number":1,"viewer":"farmer",`,
  `"scene":{"pieces":[{"id":1,"glass":{"color":"green","cut":"gem"},"at":{"x":0,"y":350},`,
  `"angle":0},{"id":2,"glass":{"color":"amber","cut":"gem"},"at":{"x":-105.8053931209514,`,
  `"y":854.1984220187877},"angle":0.332872324184714}],"mirrors":"six","lamp":"candle"},`,
  `"pattern":{"mirrors":"six","heart":"green","middle":"green","rim":"amber"},`,
  `"receipt":{"lines":[{"reason":"door","cents":1},{"reason":{"clear":"green"},"cents":2},`,
  `{"reason":{"clear":"amber"},"cents":2},{"reason":{"favorite":"green"},"cents":1},`,
  `{"reason":"fresh","cents":2}],"total":8}}}]},"last_peep":{"number":1,"viewer":"farmer",`,
  `"scene":{"pieces":[{"id":1,"glass":{"color":"green","cut":"gem"},"at":{"x":0,"y":350},`,
  `"angle":0},{"id":2,"glass":{"color":"amber","cut":"gem"},"at":{"x":-105.8053931209514,`,
  `"y":854.1984220187877},"angle":0.332872324184714}],"mirrors":"six","lamp":"candle"},`,
  `"pattern":{"mirrors":"six","heart":"green","middle":"green","rim":"amber"},`,
  `"receipt":{"lines":[{"reason":"door","cents":1},{"reason":{"clear":"green"},"cents":2},`,
  `{"reason":{"clear":"amber"},"cents":2},{"reason":{"favorite":"green"},"cents":1},`,
  `{"reason":"fresh","cents":2}],"total":8}},"peep_count":1,"takings":8,"next_id":100}`,
]

test "a game that was saved before the tip jar keeps everything, and has no jar" {
  tab = open_booth(Booth())
  tab.store(:local, "booth", save_before_jar.join(""))
  tab.reload()
  expect not warns_of_lost_game(tab) and purse(tab) == "38¢" and tab.is_visible("0 of 1 pin spare")
  expect not tab.is_disabled("Buy a tip jar for 25¢")
  expect tab.texts(css(".total, .slip li")) == ["Farmer 30¢", "Paid 8¢"]
  tab.click("Album")
  expect tab.texts(css(".gallery li b")) == ["8¢"]
  expect forge(json.encode(saved_booth(tab)), `"has_jar":false,`, "") == save_before_jar.join("")
}
