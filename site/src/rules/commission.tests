import ./model
import ./pattern { Memory }
import ./samples { asked_for, book_with, peep_with }

test "the first three unfilled commissions are on offer, until there are fewer" {
  var book = OrderBook()
  expect book.on_offer() == [:farmer, :sailor, :juggler]
  expect book.fill(peep_with(asked_for(:sailor))) == 100
  expect book.on_offer() == [:farmer, :juggler, :beekeeper]
  expect book_with(9).on_offer() == [:mayor] and not book_with(9).is_complete()
  expect book_with(10).on_offer().is_empty() and book_with(10).is_complete()
}

test "any ring may be empty or of any color, but a named one has to have its own" (shown: Color?) {
  wanted = asked_for(:farmer)
  expect Commission.farmer.matches(Pattern { ..wanted, middle: shown })
  expect Commission.farmer.matches(Pattern { ..wanted, rim: shown }) == (shown == some(:amber))
}

fn fees_paid(patterns: [Pattern]) -> List<Int> {
  var book = OrderBook(), memory = Memory(), fees = List<Int>()
  for number, pattern in patterns {
    peep = peep_with(pattern, number: number, repeats: memory.times_seen(pattern))
    memory.remember(pattern)
    fees.push(book.fill(peep))
    expect fees.last() == fees_for(book.filled_by(peep))
  }

  fees
}

test "each of the ten pays the fee that the owner gave it, and only once" {
  all = Commission.all.map(asked_for)
  empty = Pattern { mirrors: :six, heart: none, middle: none, rim: none }

  // The crowd has forgotten each one by the time that it comes round again.
  patterns = all + List.filled(3, empty) + all
  expect fees_paid(patterns) == model.fees_for_each(patterns)
  expect fees_paid(patterns).sum() == 45_930
}

// Patterns that are just what a patron asks for, or one part away from it.
type Attempt =
  | exact(Commission)
  | mirrors(Commission, Mirrors)
  | heart(Commission, Color?)
  | middle(Commission, Color?)
  | rim(Commission, Color?)

test "any run of hits and near misses earns the fees that a plain model gives" (
  attempts: List<Attempt>,
) {
  patterns = attempts.map(attempt => match attempt {
    :exact(wanted) => asked_for(wanted)
    :mirrors(wanted, mirrors) => Pattern { ..asked_for(wanted), mirrors }
    :heart(wanted, heart) => Pattern { ..asked_for(wanted), heart }
    :middle(wanted, middle) => Pattern { ..asked_for(wanted), middle }
    :rim(wanted, rim) => Pattern { ..asked_for(wanted), rim }
  })

  expect fees_paid(patterns) == model.fees_for_each(patterns)
}

test "a saved book is refused if it has a commission twice, or one with the wrong view" {
  entry = book_with(1).filled[0]
  expect is_readable([entry]) and not is_readable([entry, entry])
  expect not is_readable([Filled { ..entry, commission: :mayor }])
}

fn is_readable(filled: List<Filled>) -> Bool {
  json.try_decode<OrderBook>(json.fill(`{"filled": ?}`, filled)) is not none
}
