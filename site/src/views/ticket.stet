// A peep's receipt, printed on a paper ticket.
import icons { Icon }
import ../money { money }
import ../rules/album { Peep }
import ../rules/receipt { Line, blends_in }
import ../rules/sight { Scene }
import ../wording { describe, name_blend, remark }
import ./picture { Picture }
import ./swatches { Swatch }

pub view Ticket(peep: Peep) {
  // It's kept here so that the line stays open from one peep's ticket to the next.
  var shows_blends = false

  <article class="ticket" aria-label="Receipt for peep {peep.number}">
    <header>
      <Picture scene={peep.scene} size={64} label="The view that was paid for"/>
      <div>
        <small>"Peep no. {peep.number.with_commas()}"</small>
        <h2>{peep.viewer.label}</h2>
        <q>{remark(peep)}</q>
      </div>
    </header>
    <ul>
      for i, line in peep.receipt.lines key i {
        if line.reason is :overlaps(_) {
          <OverlapsLine line={line} scene={peep.scene} is_open={edit @shows_blends}/>
        } else {
          <ReceiptLine line={line}/>
        }
      }
    </ul>
    <p class="total"><span>"Paid "</span><strong>{money(peep.paid())}</strong></p>
  </article>
}

view ReceiptLine(line: Line) {
  (label, rate) = describe(line.reason)

  <li class.loss={line.cents < 0}>
    if line.reason is :clear(color) { <Swatch color={color}/> }
    <span>"{label} "<small>"{rate} "</small></span>
    <b>{money(line.cents)}</b>
  </li>
}

view OverlapsLine(line: Line, scene: Scene, edit is_open: Bool) {
  (label, rate) = describe(line.reason)

  <li class="overlaps">
    <span>
      <button class="plain" aria-expanded={@is_open} on.click={@is_open = not @is_open}>
        "{label} "<small>"{rate} "</small><Icon name={icons.chevron_down}/>
      </button>
    </span>
    <b>{money(line.cents)}</b>
    if @is_open { <Blends scene={scene}/> }
  </li>
}

view Blends(scene: Scene) {
  <dl class="blends">
    for i, blend in blends_in(scene.sight()) key i {
      <div><dt>"{name_blend(blend.colors)} "</dt><dd>{money(blend.cents)}</dd></div>
    }
  </dl>
}

// This stands in for the ticket until the first viewer has paid.
pub view Handbill() {
  <article class="ticket handbill">
    <h2>"Step right up!"</h2>
    <p>"You have three bits of bottle glass, two mirrors and a queue."</p>
    <p>
      "Give the tube a "
      <b>"Turn"</b>
      ". Viewers pay for clear colors, overlaps, and patterns that "
      "they haven't seen lately."
    </p>
    <p>"Spend it on finer glass, but mind the crowding. Too much glass makes mud."</p>
  </article>
}
