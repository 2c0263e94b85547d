// The patterns that patrons will pay a fee to see, and the book of those that have been shown.
import json { Json }
import ./album { Peep }
import ./glass { Color }
import ./optics { Mirrors }
import ./pattern { Pattern }

const most_on_offer = 3

// They're offered in this order. A ring that has none may show any color, or be empty.
pub table Commission | patron: Str | mirrors: Mirrors | heart: Color? | middle: Color? | rim: Color?
    | fee: Int {
  farmer     | "Farmer"      | :six         | :green  | none    | :amber  | 30
  sailor     | "Sailor"      | :six         | :amber  | :green  | :aqua   | 100
  juggler    | "Juggler"     | :eight       | :lemon  | none    | :aqua   | 200
  beekeeper  | "Beekeeper"   | :eight       | :lemon  | :amber  | none    | 300
  strongman  | "Strongman"   | :ten         | :rose   | :lemon  | :green  | 800
  laundress  | "Laundress"   | :six         | :aqua   | :rose   | :cobalt | 1500
  constable  | "Constable"   | :twelve      | :cobalt | :lemon  | :cobalt | 3000
  zora       | "Madame Zora" | :eight       | :violet | :cobalt | :rose   | 5000
  astronomer | "Astronomer"  | :sixteen     | :opal   | :violet | :cobalt | 10_000
  mayor      | "Mayor"       | :twenty_four | :ruby   | :opal   | :ruby   | 25_000
}

pub Commission is Json

pub fn is_met(wanted: Color?, shown: Color?) -> Bool { wanted is none or wanted == shown }

pub fn Commission.matches(self, pattern: Pattern) -> Bool {
  claim result
    == (pattern.mirrors == @mirrors
      and (@heart is none or pattern.heart == @heart)
      and (@middle is none or pattern.middle == @middle)
      and (@rim is none or pattern.rim == @rim))

  @mirrors == pattern.mirrors
    and is_met(@heart, pattern.heart)
    and is_met(@middle, pattern.middle)
    and is_met(@rim, pattern.rim)
}

// It has its own copy of the peep, which may be too poor to stay in the album.
pub data Filled { key commission: Commission, peep: Peep }
pub Filled is Json

pub fn fees_for(filled: [Filled]) -> Int { filled.sum(entry => entry.commission.fee) }

pub type OrderBook { pub readonly filled: List<Filled> = [] }
  // No commission is filled twice.
  // allow(slow-guard): There are only ten.
  claim every later in 0..@filled.size {
    every earlier in 0..later { @filled[earlier].commission != @filled[later].commission }
  }

  // No patron has paid for a view that they didn't ask for, or for a repeat.
  claim every entry in @filled {
    entry.commission.matches(entry.peep.pattern) and not entry.peep.receipt.is_repeat()
  }

pub OrderBook is Json

pub fn OrderBook.new() -> OrderBook { OrderBook {} }

pub fn OrderBook.has_filled(self, commission: Commission) -> Bool {
  @filled.any(entry => entry.commission == commission)
}

pub fn OrderBook.is_complete(self) -> Bool {
  Commission.all.all(commission => @has_filled(commission))
}

pub fn OrderBook.on_offer(self) -> List<Commission> {
  claim every commission: Commission { result.has(commission) == is_due(self, commission) }

  var offered = List<Commission>()
  for at, next in Commission.all {
    invariant offered.size == min(Commission.all[..at].count(other => not @has_filled(other)), 3)
    invariant every commission: Commission {
      offered.has(commission) == (Int(commission) < at and is_due(self, commission))
    }

    if offered.size < most_on_offer and not @has_filled(next) { offered.push(next) }
  }

  offered
}

// A commission is due to be offered if it's unfilled, and fewer than three before it are.
spec fn is_due(book: OrderBook, commission: Commission) -> Bool {
  not book.has_filled(commission)
    and Commission.all[..Int(commission)].count(other => not book.has_filled(other)) < 3
}

// Those on offer that ask for this pattern.
pub fn OrderBook.wanting(self, pattern: Pattern) -> List<Commission> {
  claim every later in 0..result.size {
    every earlier in 0..later { result[earlier] != result[later] }
  }

  offered = @on_offer()
  Commission.all.filter(commission => offered.has(commission) and commission.matches(pattern))
}

// Fills what the peep can, and returns the fees.
pub fn OrderBook.fill(edit self, peep: Peep) -> Int {
  claim result == fees_for(@filled) - fees_for(old @filled) and result >= 0
  claim is_filled_by(self, old self, peep)

  if peep.receipt.is_repeat() { return 0 }
  added = @wanting(peep.pattern).map(commission => Filled { commission, peep })
  @filled.extend(added)
  fees_for(added)
}

// Whether a book has kept its entries, and gained just those that this peep should fill.
pub spec fn is_filled_by(after: OrderBook, before: OrderBook, peep: Peep) -> Bool {
  after.filled.size >= before.filled.size
    and identical(after.filled[..before.filled.size], before.filled)
    and (every entry in after.filled[before.filled.size..] { identical(entry.peep, peep) })
    and every commission: Commission {
      is_won = before.on_offer().has(commission)
        and commission.matches(peep.pattern)
        and not peep.receipt.is_repeat()
      after.has_filled(commission) == (before.has_filled(commission) or is_won)
    }
}

// The lines on this peep's slip.
pub fn OrderBook.filled_by(self, peep: Peep) -> List<Filled> {
  @filled.filter(entry => entry.peep.number == peep.number)
}

// Those that the latest peep would have filled, if it hadn't been a repeat.
pub fn OrderBook.missed_by(self, peep: Peep) -> List<Commission> {
  if peep.receipt.is_repeat() { @wanting(peep.pattern) } else { [] }
}
