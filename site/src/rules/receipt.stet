// What a viewer pays for a sight, and why. Each of these adds its lines to the one before it:
// - `lines_for_colors` has the clear colors and the overlaps.
// - `lines_for_glass` adds the mirrors, the lamp and the mud.
// - `lines_for_viewer` adds the tip for a favorite color.
// - `ticket_before_change` adds the penny, and the tip for a fresh pattern or the cut for a repeat.
// - `whole_ticket` adds the change that's left in the tip jar. It's what the viewer pays.
import json { Json }
import ./glass { Color }
import ./optics { Lamp, Mirrors }
import ./sight { Sight, Tint }

const door_price = 1
const nickel = 5
pub const favorite_tip_percent = 25
pub const fresh_tip_percent = 25

// A color earns its appeal in cents when it fills the square of this many spots.
const full_side = 14

pub type Reason =
  | door
  | clear(Color)
  | overlaps(blends: Int)
  | mirrors(Mirrors)
  | lamp(Lamp)
  | mud(percent: Int)
  | favorite(Color)
  | fresh
  | repeat(times: Int)
  | refund
  | change

pub data Line { reason: Reason, cents: Int }

pub type Receipt { pub readonly lines: List<Line> = [], pub readonly total: Int = 0 }
  // Each payment equals the sum of the reasons listed beside it.
  claim @total == @lines.sum(line => line.cents)

pub Reason is Json
pub Line is Json
pub Receipt is Json

pub fn Receipt.is_repeat(self) -> Bool { @lines.any(line => line.reason is :repeat(_) | :refund) }

// What went into the tip jar.
pub fn Receipt.change(self) -> Int {
  @lines.filter(line => line.reason is :change).sum(line => line.cents)
}

// The part that the shards share. None of them earned the penny or the change.
pub fn Receipt.earned_by_glass(self) -> Size { max(@total - door_price - @change(), 0) }

// A reason that's worth nothing isn't listed.
fn Receipt.add(edit self, reason: Reason, cents: Int) {
  claim @total == old @total + cents

  if cents == 0 { return }
  @lines.push(Line { reason, cents })
  @total += cents
}

// The ticket at a booth with no jar. `repeats` is how often the crowd has seen this pattern lately.
pub fn ticket_before_change(sight: Sight, favorite: Color, repeats: Size) -> Receipt {
  // The booth never pays anyone to look.
  claim result.total >= 0
  claim result.total == payment(lines_for_viewer(sight, favorite).total, repeats)
  claim result.is_repeat() == (repeats > 0)

  glass = lines_for_viewer(sight, favorite)
  worth = glass.total
  door = Line { reason: :door, cents: door_price }
  var receipt = Receipt { lines: [door] + glass.lines, total: door_price + worth }
  if repeats == 0 {
    receipt.add(:fresh, percent_of(worth, fresh_tip_percent))
  } else if worth > 0 {
    receipt.add(:repeat(repeats), worth / (repeats + 1) - worth)
  } else {
    receipt.add(:refund, -door_price)
  }

  receipt
}

// A fresh pattern earns a quarter more than its glass is worth. A repeat earns a half, then a
// third, and so on.
spec fn payment(worth: Int, repeats: Int) -> Int {
  if repeats == 0 { return 1 + worth + (worth + 3) / 4 }
  if worth == 0 { 0 } else { 1 + worth / (repeats + 1) }
}

// The whole ticket, with any change that the viewer leaves in the tip jar.
pub fn whole_ticket(sight: Sight, favorite: Color, repeats: Size, has_jar: Bool) -> Receipt {
  spec plain = ticket_before_change(sight, favorite, repeats)
  claim if not has_jar { identical(result, plain) }

  // The jar never takes anything off a ticket, and never adds more than 4¢.
  claim plain.total <= result.total <= plain.total + 4

  // What it adds is one last line, and the others stay as they are.
  claim if result.total == plain.total {
    result.lines == plain.lines
  } else {
    result.lines == plain.lines + [Line { reason: :change, cents: result.total - plain.total }]
  }

  claim result.total >= 0 and result.is_repeat() == (repeats > 0)

  // It rounds up every ticket but a repeat that would then pay as much as someone would have fresh.
  claim if has_jar and result.total != rounded_up(plain.total) {
    result.total == plain.total and repeats > 0 and any other: Color {
      rounded_up(plain.total) >= rounded_up(ticket_before_change(sight, other, 0).total)
    }
  }

  var receipt = ticket_before_change(sight, favorite, repeats)
  if not has_jar { return receipt }

  // Repeat views earn less, and rounding this one up would make it pay as much as a fresh one.
  if repeats > 0 and receipt.total < nickel and is_nickel_view(sight) { return receipt }

  receipt.add(:change, (-receipt.total).floor_mod(nickel))
  receipt
}

spec fn rounded_up(cents: Int) -> Int { (cents + 4) / 5 * 5 }

// Whether some viewer would pay no more than a nickel to see this fresh.
fn is_nickel_view(sight: Sight) -> Bool {
  Color.all.any(favorite => ticket_before_change(sight, favorite, 0).total <= nickel)
}

// Repeat views earn less. No tip makes up for it, even if the repeat's viewer is fonder of the view
// than the first was, or the jar has been bought in between.
pub proof fn no_viewer_pays_as_much_for_a_repeat(
  sight: Sight,
  first_favorite: Color,
  favorite: Color,
  repeats: Size,
  had_jar: Bool,
  has_jar: Bool,
) {
  require repeats > 0
  claim if whole_ticket(sight, favorite, repeats, has_jar) returns again {
    if whole_ticket(sight, first_favorite, 0, had_jar) returns first { again.total < first.total }
  }
}

// Seeing a view more often never makes a viewer pay more for it.
pub proof fn later_repeats_earn_no_more(
  sight: Sight,
  favorite: Color,
  repeats: Size,
  more: Size,
  has_jar: Bool,
) {
  require 0 < repeats <= more
  claim if whole_ticket(sight, favorite, repeats, has_jar) returns again {
    if whole_ticket(sight, favorite, more, has_jar) returns later { later.total <= again.total }
  }
}

// The lines for the glass as this viewer sees it. Each percentage applies to the lines above it.
fn lines_for_viewer(sight: Sight, favorite: Color) -> Receipt {
  claim result.total >= 0 and not result.is_repeat()

  var receipt = lines_for_glass(sight)
  if sight.areas().has(:clear(favorite)) {
    receipt.add(:favorite(favorite), percent_of(receipt.total, favorite_tip_percent))
  }

  receipt
}

// The same, for a viewer who has no favorite.
pub fn lines_for_glass(sight: Sight) -> Receipt {
  claim result.total >= 0 and not result.is_repeat()

  var receipt = lines_for_colors(sight.areas())
  receipt.add(:mirrors(sight.mirrors), percent_of(receipt.total, sight.mirrors.bonus_percent))
  receipt.add(:lamp(sight.lamp), percent_of(receipt.total, sight.lamp.bonus_percent))
  muddied = sight.mud_percent()
  receipt.add(:mud(muddied), -(receipt.total * muddied / 100))
  receipt
}

fn lines_for_colors(areas: Map<Tint, Size>) -> Receipt {
  claim result.total >= 0 and not result.is_repeat()
  claim every line in result.lines {
    if line.reason is :overlaps(count) {
      count == price_blends(areas).size and line.cents == cents_for(price_blends(areas))
    }
  }

  var receipt = Receipt {}
  for color in Color.all {
    invariant every line in receipt.lines { line.reason is :clear(_) }

    receipt.add(:clear(color), pay_for(color.appeal, areas.get(:clear(color)) else 0))
  }

  blends = price_blends(areas)
  receipt.add(:overlaps(blends.size), cents_for(blends))
  receipt
}

// A bonus or a tip is rounded up.
fn percent_of(cents: Int, percent: Int) -> Int { (cents * percent).ceil_div(100) }

pub data Blend { colors: List<Color>, cents: Size }

fn cents_for(blends: [Blend]) -> Int { blends.sum(blend => blend.cents) }

fn price_blends(areas: Map<Tint, Size>) -> List<Blend> {
  var blends = List<Blend>()
  for tint, area in areas {
    :blend(colors) = tint else continue
    blends.push(Blend { colors, cents: pay_for(colors.sum(color => color.appeal) * 3 / 4, area) })
  }

  blends
}

// What the line for overlaps is made of, best-paying first. It's worked out from the view and isn't
// saved, so an old ticket has it too.
pub fn blends_in(sight: Sight) -> List<Blend> {
  claim is_permutation(result, price_blends(sight.areas()))
  claim cents_for(result) == cents_for(price_blends(sight.areas()))
  claim every i in 1..result.size { result[i - 1].cents >= result[i].cents }

  price_blends(sight.areas()).sorted_by(blend => -blend.cents)
}

// Pay grows with the square root of the area, so two colors beat twice as much of one.
fn pay_for(appeal: Int, area: Size) -> Size { (appeal * area.isqrt()).ceil_div(full_side) }
