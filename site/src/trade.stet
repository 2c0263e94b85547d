// Buying and selling, and rearranging what the booth owns.
import widgets/toasts
import ./chimes
import ./clockwork
import ./game
import ./rules/booth { Ware }
import ./rules/optics { Mirrors }
import ./tube

pub fn buy(ware: Ware) {
  is_bought = game.change(it => it.buy(ware))
  if not is_bought { return }
  chimes.ring_till()
  if ware == :clockwork { clockwork.start() }
}

// Pins a loose shard or frees a pinned one, or else says why not.
pub fn toggle_pin(id: Int) {
  if tube.is_turning {
    toasts.show("Wait for the tube to stop before you pin or free a shard.")
  } else if game.booth.pinned_ids().has(id) {
    game.change(it => it.free(id))
  } else if game.booth.spare_pins() > 0 {
    game.change(it => it.pin(id))
  } else {
    toasts.show("You have no pin to spare. Free a pinned shard first.")
  }
}

pub fn fit_mirrors(mirrors: Mirrors) { game.change(it => it.fit_mirrors(mirrors)) }
pub fn set_aside(id: Int) { game.change(it => it.set_aside(id)) }
pub fn put_back(id: Int) { game.change(it => it.put_back(id)) }
pub fn sell(id: Int) { game.change(it => it.sell(id)) }
