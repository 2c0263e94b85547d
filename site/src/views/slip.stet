// What a peep did for the commissions, which is shown beside its ticket.
import ../money { money }
import ../rules/album { Peep }
import ../rules/commission { OrderBook, fees_for }
import ../wording { why_unfilled }

pub view Slip(orders: OrderBook, peep: Peep) {
  filled = orders.filled_by(peep)

  if not filled.is_empty() {
    <article class="slip" aria-label="Fees for peep {peep.number}">
      <h2>"{filled.size.with_noun("commission")} filled"</h2>
      <ul>
        for entry in filled {
          <li><span>"{entry.commission.patron} "</span><b>{money(entry.commission.fee)}</b></li>
        }
      </ul>
      <p><span>"Total "</span><strong>{money(fees_for(filled))}</strong></p>
    </article>
  }
  for commission in orders.missed_by(peep) { <p class="missed">{why_unfilled(commission)}</p> }
}
