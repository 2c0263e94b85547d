import ./pattern { pattern_of }
import ./receipt { ticket_before_change }
import ./samples { scene_of }
import ./sight { Layer, Patch, Sight }

// The more ruby a peep shows, the more it pays, but many sizes pay the same.
fn ruby_peep(number: Int, ruby_area: u8) -> Peep {
  patch = Patch { ring: :rim, layers: [Layer { id: 0, color: :ruby }], area: ruby_area }
  sight = Sight { patches: [patch], mirrors: :six, lamp: :candle }
  Peep {
    number,
    viewer: :farmer,
    scene: scene_of([]),
    pattern: pattern_of(sight),
    receipt: ticket_before_change(sight, :green, 0),
  }
}

test "the album is the top nine of all the peeps, and older ones win ties" (areas: List<u8>) {
  peeps = List.filled_by(areas.size, i => ruby_peep(i, areas[i]))
  var album = Album()
  for peep in peeps { album.offer(peep) }
  expect album.peeps == peeps.sorted_by(peep => -peep.paid())[..min(peeps.size, 9)]
  expect album.best_pay() == (peeps.map(peep => peep.paid()).max() else 0)
}

test "a peep is found on its page, until better ones push it out" {
  var album = Album()
  for number in 1..=9 { album.offer(ruby_peep(number, u8(number * number))) }
  expect album.page_of(9) == 1 and album.page_of(1) == 9
  album.offer(ruby_peep(10, 200))
  expect album.page_of(10) == 1 and album.page_of(9) == 2 and album.page_of(1) is none
}
