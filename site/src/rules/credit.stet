// The record of what each shard has done for the booth.
import json { Json }
import ./receipt { lines_for_glass }
import ./sight { Sight, tint }

// A shard is judged on this many of its latest peeps, since the rest of the chamber keeps changing.
pub const recent_peeps = 30

// One shard's part in one peep. `share` is its part of the payment. `gain` is how much less the
// glass would have been worth without it, which is negative if it spoiled more than it gave.
pub data Credit { share: Size, gain: Int, bright_area: Size, mud_area: Size }
pub Credit is Json

// Divides `earned_by_glass` among the shards that have these ids, by how brightly each one showed.
pub fn credit_shards(sight: Sight, ids: [Int], earned_by_glass: Size) -> List<Credit> {
  claim result.size == ids.size

  // Glass that isn't seen is credited with nothing.
  claim every i in 0..ids.size {
    if not sight.shows(ids[i]) {
      result[i] == Credit { share: 0, gain: 0, bright_area: 0, mud_area: 0 }
    }
  }

  // A shard that did more is never paid less, wherever it comes in the list.
  claim every i in 0..ids.size {
    every j in 0..ids.size {
      if merit(sight, ids[i]) > merit(sight, ids[j]) { result[i].share >= result[j].share }
    }
  }

  shares = divide(earned_by_glass, ids.map(id => merit(sight, id)))
  worth = lines_for_glass(sight).total
  List.filled_by(ids.size, i => Credit {
    share: shares[i],
    gain: worth - lines_for_glass(sight.without(ids[i])).total,
    bright_area: area_of(sight, ids[i], is_mud: false),
    mud_area: area_of(sight, ids[i], is_mud: true),
  })
}

fn area_of(sight: Sight, id: Int, is_mud: Bool) -> Size {
  sight.patches
    .filter(patch => patch.has(id) and (tint(patch.layers, sight.lamp) == :mud) == is_mud)
    .sum(patch => patch.area)
}

// This follows the price of a clear color, which is its appeal times the square root of its area.
fn merit(sight: Sight, id: Int) -> Size {
  claim if not sight.shows(id) { result == 0 }

  patch = sight.patches.first_where(patch => patch.has(id)) else return 0
  layer = patch.layers.first_where(layer => layer.id == id) else return 0
  layer.color.appeal * area_of(sight, id, is_mud: false).isqrt()
}

// Each share is rounded down, and the cents that are left go to those that lost most by it. Of
// two that lost as much, the weightier comes first.
fn divide(cents: Size, weights: [Size]) -> List<Size> {
  claim result.size == weights.size
  claim if weights.sum() > 0 { result.sum() == cents }
  claim every i in 0..weights.size {
    if weights[i] == 0 { result[i] == 0 }
  }

  // No cent could be moved from one share to another, and leave them nearer to their exact parts.
  claim every i in 0..weights.size {
    every j in 0..weights.size {
      (cents * weights[i] - result[i] * weights.sum())
          - (cents * weights[j] - result[j] * weights.sum())
        <= weights.sum()
    }
  }

  claim every i in 0..weights.size {
    every j in 0..weights.size {
      if weights[i] > weights[j] { result[i] >= result[j] }
    }
  }

  whole = weights.sum()
  if whole == 0 { return List.filled(weights.size, 0) }

  // What each share is still owed is counted in parts of a cent, of which `whole` make one.
  var shares = List<Size>(), owed = List<Int>()
  for at, weight in weights {
    invariant shares.size == at and owed.size == at
    invariant shares.sum() * whole + owed.sum() == cents * weights[..at].sum()
    invariant every i in 0..at {
      owed[i] == cents * weights[i] - shares[i] * whole and 0 <= owed[i] < whole
    }

    shares.push(cents * weight / whole)
    owed.push(cents * weight % whole)
  }

  while shares.sum() < cents {
    invariant shares.size == weights.size and owed.size == weights.size
    invariant shares.sum() <= cents and shares.sum() * whole + owed.sum() == cents * whole
    invariant every i in 0..weights.size {
      owed[i] == cents * weights[i] - shares[i] * whole
        and (weights[i] > 0 or shares[i] == 0)
        and every other in owed { owed[i] - other <= whole }
    }

    ranks = List.filled_by(owed.size, i => (owed[i], weights[i]))
    next = ranks.find_max_by(rank => rank) else panic("there are no shares")
    shares[next] += 1
    owed[next] -= whole
  }

  shares
}

pub data Record { earned: Size = 0, recent: List<Credit> = [] }
pub Record is Json

pub fn Record.add(edit self, credit: Credit) {
  claim @earned == old @earned + credit.share

  @earned += credit.share
  if @recent.size >= recent_peeps { @recent.remove_range(0, 1) }
  @recent.push(credit)
}

// In how many of its recent peeps the shard was in the wedge.
pub fn Record.seen_percent(self) -> Int {
  @recent.count(credit => credit.bright_area + credit.mud_area > 0) * 100 / max(@recent.size, 1)
}

// How much of it was mud, when it was in the wedge.
pub fn Record.mud_percent(self) -> Int {
  mud = @recent.sum(credit => credit.mud_area)
  mud * 100 / max(mud + @recent.sum(credit => credit.bright_area), 1)
}

// What it has lately added to a peep, on average, in tenths of a cent.
pub fn Record.gain_tenths(self) -> Int {
  @recent.sum(credit => credit.gain) * 10 / max(@recent.size, 1)
}
