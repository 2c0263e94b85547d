// Saves that can't be read, and storage that can't be written.
import json
import test_tabs { wait }
import ./booths { grown_booth }
import ./helpers { open_booth, purse, turn, warns_of_lost_game }
import ./money { money }
import ./rules/booth { Booth }
import ./rules/samples { forge }

with test_tabs

test "a saved game whose receipt doesn't add up isn't believed" {
  tab = open_booth(grown_booth([:ruby], :six, :candle, 3))
  expect purse(tab) != "0¢"
  forged = forge(tab.stored(:local, "booth") else "", `"total":`, `"total":9`)
  tab.store(:local, "booth", forged)
  tab.reload()
  expect purse(tab) == "0¢" and tab.is_visible("Step right up!")
}

test "the player is told when their saved game can't be read, and it isn't thrown away" {
  tab = open_booth(grown_booth([:ruby], :six, :candle, 3))
  expect not warns_of_lost_game(tab)
  cut_short = (tab.stored(:local, "booth") else "").first_bytes(2000)
  tab.store(:local, "booth", cut_short)
  tab.reload()
  wait(1m)
  expect warns_of_lost_game(tab)
  turn(tab)
  expect not warns_of_lost_game(tab) and tab.stored(:local, "booth.unread") == cut_short
}

test "a save is either played or reported, whatever is wrong with it and whenever it's found" {
  set_time_limit(2m)
  booth = grown_booth([:ruby], :six, :candle, 3)
  saved = json.encode(booth)
  tab = open_booth(booth)
  for text in [
    "",
    "null",
    "[]",
    saved + "}",
    saved + " ",
    forge(saved, "ruby", "garnet"),
    forge(saved, `"total":`, `"total":9`),
    forge(saved, `"id":2`, `"id":1`),
    forge(saved, `"purse":`, `"purse":-`),
    forge(saved, `"purse":`, `"awning":1,"purse":`),
  ] {
    is_readable = json.try_decode<Booth>(text) is not none
    tab.store(:local, "booth", text)
    expect warns_of_lost_game(tab) != is_readable
    tab.reload()
    expect warns_of_lost_game(tab) != is_readable
    expect (purse(tab) == money(booth.purse)) == is_readable
    tab.store(:local, "booth", saved)
    expect not warns_of_lost_game(tab) and purse(tab) == money(booth.purse)
  }
}

test "the game goes on when nothing more can be saved" {
  tab = open_booth(Booth())
  tab.set_storage_full(true)
  turn(tab)
  turn(tab)
  expect tab.is_visible("Peep no. 2")
}
