import ./receipt { Reason }

fn turn(seed: Int) -> Tumble { Tumble { motion: :turn, seed } }

fn reasons(peep: Peep) -> List<Reason> { peep.receipt.lines.map(line => line.reason) }

test "a new booth has three bits of bottle glass, all of which show, and no money" {
  booth = Booth()
  areas = booth.scene().sight().areas()
  expect booth.shards.size == 3 and booth.purse == 0
  expect areas.has(:clear(:green)) and areas.has(:clear(:amber)) and areas.has(:clear(:aqua))
}

test "the same view is fresh once, and then a repeat" {
  var booth = Booth()
  expect reasons(booth.show(turn(7))).last() == some(:fresh)
  expect reasons(booth.show(turn(7))).last() == some(:repeat(1))
  expect reasons(booth.show(turn(7))).last() == some(:repeat(2))
}

test "the purse, the shards' records and the album all agree with the receipts" (
  tumbles: List<Tumble>,
) {
  var booth = Booth(), peeps = List<Peep>()
  for tumble in tumbles { peeps.push(booth.show(tumble)) }
  expect booth.purse == peeps.sum(peep => peep.paid()) and booth.peep_count == peeps.size
  expect booth.shards.sum(shard => shard.record.earned)
    == peeps.sum(peep => max(peep.paid() - 1, 0))
  expect booth.album.peeps == peeps.sorted_by(peep => -peep.paid())[..min(peeps.size, 9)]
  expect json.try_decode<Booth>(json.encode(booth)) == booth
}
