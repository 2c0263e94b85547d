// The commissions that are on offer, and those that have been filled.
import icons { Icon }
import ../money { money }
import ../rules/album { Peep }
import ../rules/commission { Commission, OrderBook, is_met }
import ../rules/glass { Color }
import ../rules/pattern { Pattern, pattern_of }
import ../rules/sight { Ring, Scene }
import ./plate { Thumbnail }
import ./swatches { CommissionBadge }

pub view Commissions(orders: OrderBook, resting: Scene, on.open: Peep) {
  live pattern = pattern_of(resting.sight())

  <div class="commissions">
    if orders.is_complete() {
      <p class="complete">"All ten commissions are filled, and the rosette is yours."</p>
    } else {
      <h3>"On offer " <small>"A fresh peep has to meet every part"</small></h3>
      <ol class="offers">
        for wanted in orders.on_offer() { <Offer wanted={wanted} shown={@pattern}/> }
      </ol>
    }
    <h3>"Filled " <small>"{orders.filled.size} of {Commission.all.size}"</small></h3>
    if orders.filled.is_empty() {
      <p class="hint">
        "Pin a shard that has landed where a patron wants it, and turn for the rest."
      </p>
    }
    <ol class="filled">
      for entry in orders.filled {
        patron = entry.commission.patron
        <li>
          <Thumbnail
            peep={entry.peep}
            label="Open the {patron} commission, which paid {money(entry.commission.fee)}"
            on.open={on.open(entry.peep)}
          >
            <span>{patron}</span>
            <b>{money(entry.commission.fee)}</b>
          </Thumbnail>
        </li>
      }
    </ol>
  </div>
}

view Offer(wanted: Commission, shown: Pattern) {
  <li class="offer">
    <div class="emblem">
      <CommissionBadge wanted={wanted}/>
      <small aria-hidden="true">"{wanted.mirrors.sectors}"</small>
    </div>
    <h4><span>"{wanted.patron} "</span><b>{money(wanted.fee)}</b></h4>
    <ul>
      <Part
        words="{wanted.mirrors.sectors} reflections"
        is_ticked={wanted.mirrors == shown.mirrors}
      />
      <RingPart ring={:heart} wanted={wanted.heart} shown={shown.heart}/>
      <RingPart ring={:middle} wanted={wanted.middle} shown={shown.middle}/>
      <RingPart ring={:rim} wanted={wanted.rim} shown={shown.rim}/>
    </ul>
  </li>
}

view RingPart(ring: Ring, wanted: Color?, shown: Color?) {
  <Part words="{wanted?.label else "Any"} {ring.name}" is_ticked={is_met(wanted, shown)}/>
}

view Part(words: Str, is_ticked: Bool) {
  <li class.met={is_ticked}>
    <span class="tick" role="img" aria-label={if is_ticked { "Met" } else { "Not met" }}>
      if is_ticked { <Icon name={icons.check}/> }
    </span>
    {words}
  </li>
}
