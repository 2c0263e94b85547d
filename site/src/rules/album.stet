// Peeps that have been paid for, and the album that keeps the best of them.
import json { Json }
import ./pattern { Pattern }
import ./receipt { Receipt }
import ./sight { Scene }
import ./viewer { Viewer }

pub const album_pages = 9

pub data Peep { key number: Int, viewer: Viewer, scene: Scene, pattern: Pattern, receipt: Receipt }
pub Peep is Json

pub fn Peep.paid(self) -> Int { @receipt.total }

pub type Album { pub readonly peeps: List<Peep> = [] }
  claim @peeps.size <= album_pages

  // The best-paying peep comes first.
  // allow(slow-guard): An album has only nine pages.
  claim every later in 0..@peeps.size {
    every earlier in 0..later { @peeps[earlier].paid() >= @peeps[later].paid() }
  }

pub Album is Json

pub fn Album.new() -> Album { Album {} }

// Of two peeps that paid the same, the older one keeps its place.
pub fn Album.offer(edit self, peep: Peep) {
  claim @peeps.size == min(old @peeps.size + 1, album_pages)

  claim every kept in @peeps {
    any offered in old @peeps + [peep] { identical(kept, offered) }
  }

  // Nothing is left out or thrown away while a peep that paid less is kept.
  claim every left_out in old @peeps + [peep] {
    (any kept in @peeps { identical(kept, left_out) })
      or every kept in @peeps { kept.paid() >= left_out.paid() }
  }

  claim identical(@peeps, filed(old @peeps, peep))

  // While there's a blank page, nothing is lost. And no page ever shows a poorer peep than it did.
  claim if old @peeps.size < album_pages { is_permutation(@peeps, old @peeps + [peep]) }
  claim every page, was in old @peeps { @peeps[page].paid() >= was.paid() }

  at = @peeps.find_where(kept => kept.paid() < peep.paid()) else @peeps.size
  @peeps.insert(at, peep)
  @peeps.truncate(album_pages)
}

// The pages once a peep has gone in behind all those that paid as much, and any tenth has dropped
// off.
pub spec fn filed(peeps: [Peep], peep: Peep) -> [Peep] {
  ahead = peeps.count(kept => kept.paid() >= peep.paid())
  (peeps[..ahead] + [peep] + peeps[ahead..])[..min(peeps.size + 1, album_pages)]
}

pub fn Album.best_pay(self) -> Int {
  claim every kept in @peeps { kept.paid() <= result }
  claim if @peeps.is_empty() {
    result == 0
  } else {
    any kept in @peeps { kept.paid() == result }
  }

  @peeps.first()?.paid() else 0
}

// The first page is number 1.
pub fn Album.page_of(self, number: Int) -> Int? {
  (try @peeps.find_where(kept => kept.number == number)) + 1
}
