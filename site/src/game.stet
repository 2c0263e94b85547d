// The saved booth, which every tab shares, and how it gives way to a new one.
//
// A tab stands still as soon as it learns of a new booth, which it does in one of three ways:
// - Its own player starts over.
// - `booth_number` changes, because a player has started over in another tab.
// - The saved booth turns into a new one, as when the browser's storage is cleared.
import storage
import ./clockwork
import ./fanfare
import ./rules/booth { Booth }
import ./tube

live saved =
  storage.slot("booth", Booth(), on.outside_change: if @booth == Booth() { stand_still() })

live restarts = storage.slot("restarts", 0, on.outside_change: stand_still())

pub live booth: Booth = @saved.value
pub live is_save_unreadable = @saved.is_unreadable
pub live standing = @booth.standing()

// Starting over adds one to this. Other tabs couldn't tell from the booth itself, which may have
// been new already, or been played again before they look. A view that has it as its key starts
// afresh with each booth.
pub live booth_number = @restarts.value

// Takes an action on the newest saved booth, and saves what it gives.
pub fn change<R: Owned>(take_action: pure fn(edit Booth) -> R) -> R { @saved.change(take_action) }

// Whether the booth with this number is still the one that's being played. It looks in storage,
// since a tab that was frozen may not have heard of a new one yet.
pub fn is_still_open(number: Int) -> Bool {
  @restarts.read_again()
  @saved.read_again()
  @booth_number == number
}

pub fn start_over() {
  stand_still()
  if @is_save_unreadable { shelve_unreadable_save() }
  @saved.set(Booth())
  @restarts.change(it => it += 1)
}

// The slot moves an unreadable save to "booth.unread" only when it has a change to save. A new
// booth already stands in for that save, so it would count as no change, and the warning would
// stay. Writing to Storage here instead would skip the slot's refusal to erase a newer page's save.
fn shelve_unreadable_save() { @saved.set(Booth.stopgap()) }

// Nothing that the old booth set going may carry on into the new one.
fn stand_still() {
  tube.stop()
  clockwork.stop()
  fanfare.clear()
}
