// The record of each shard's contribution, and the drawer for those that have been pruned.
import fields
import icons { Icon }
import markup
import extra/data_table { actions_column, column }
import ../game
import ../money { money, signed_tenths }
import ../rules/booth { Shard }
import ../rules/credit { recent_peeps }
import ../rules/glass { Glass }
import ../trade
import ../wording { full_name }
import ./swatches { ShardIcon }

// A shard that has had no peeps yet has no averages.
data Entry {
  id: Int,
  glass: Glass,
  name: Text,
  is_pinned: Bool,
  seen: Int?,
  mud: Int?,
  adds: Int?,
  earned: Int,
}

Entry is fields.Fields

fn entry_for(shard: Shard) -> Entry {
  record = shard.record
  is_tried = not record.recent.is_empty()
  Entry {
    id: shard.piece.id,
    glass: shard.piece.glass,
    name: shard.piece.glass.label(),
    is_pinned: shard.is_pinned,
    seen: if is_tried { record.seen_percent() } else { none },
    mud: if is_tried { record.mud_percent() } else { none },
    adds: if is_tried { record.gain_tenths() } else { none },
    earned: record.earned,
  }
}

// `on.point` gives the id of the shard whose row has the pointer or the focus.
pub view Ledger(on.point: Int?) {
  live entries = game.booth.shards.filter(shard => shard.is_in_chamber).map(entry_for)
  live ids = @entries.map(entry => entry.id)

  // The table sorts these, and each row shows its shard's latest figures. A peep doesn't change
  // them, or it would shuffle the rows, and their buttons, under the player's finger.
  var held_entries = @entries

  live columns = [
    column("name", "Shard"),
    column("seen", "Seen", cell_class: "seen"),
    column("mud", "Mud"),
    column("adds", "Adds"),
    column("earned", "Earned", cell_class: "earned"),
    actions_column("Set aside", width: 48),
  ]
  live table = data_table.table(@held_entries, entry => "{entry.id}", @columns)

  task catch_up {
    restart on @ids, @table.sorts

    @held_entries = @entries
  }

  <div class="ledger" tabindex="-1">
    <data_table.Table table={@table} label="Shards in the chamber" cards={false} class="records">
      // A column's `cell_class` doesn't reach its heading, so ledger.css goes by this name.
      view header(index, heading) {
        <data_table.Header
          table={@table}
          index={index}
          column={heading}
          data-column={markup.attribute_text(heading.field)}
        />
      }
      view row(index, row) {
        <data_table.TableRow
          table={@table}
          index={index}
          row={row}
          on.pointerenter={on.point(row.record.id)}
          on.pointerleave={on.point(none)}
          on.focusin={on.point(row.record.id)}
          on.focusout={on.point(none)}
        >
          view cell(held, field) {
            latest = @entries.first_where(entry => entry.id == held.id) else return
            <Cell entry={latest} field={field}/>
          }
        </data_table.TableRow>
      }
    </data_table.Table>
    <p class="hint">
      <b>"Adds"</b>
      " is how much more a peep's glass is worth with this shard than without it, over "
      "its last {recent_peeps} peeps. If that's " <span class="loss">"below zero"</span>
      ", it spoils more than it gives. Prune one at a time, since each changes the rest. "
      <b>"Earned"</b>
      " is its share of all the takings. Peeps don't reorder the rows, so sort again to catch up."
    </p>
    <Drawer shards={game.booth.shards.filter(shard => not shard.is_in_chamber)}/>
  </div>
}

view Cell(entry: Entry, field: Text) {
  match field {
    "name" => <Name entry={entry}/>
    "seen" => "{percent(entry.seen)}"
    "mud" => "{percent(entry.mud)}"
    "adds" => <Adds entry={entry}/>
    "earned" => "{money(entry.earned)}"
    else => <button
      class="ghost icon small"
      data-tip="Set aside in the drawer"
      data-tip-side="left"
      aria-label="Set aside {full_name(entry.id, entry.glass)}"
      disabled={not game.booth.can_set_aside(entry.id)}
      on.click={trade.set_aside(entry.id)}
    >
      <Icon name={icons.archive}/>
    </button>
  }
}

view Name(entry: Entry) {
  <span class="name">
    <ShardIcon glass={entry.glass} id={entry.id}/>
    <span>
      "{entry.name} " <small>"no. {entry.id}"</small>
      if entry.is_pinned {
        <span class="pinned" role="img" aria-label="Pinned"><Icon name={icons.pin}/></span>
      }
    </span>
  </span>
}

view Adds(entry: Entry) {
  <b class.loss={(entry.adds else 0) < 0}>{entry.adds.map(signed_tenths) else "new"}</b>
}

fn percent(part: Int?) -> Text { part.map(number => "{number}%") else "–" }

view Drawer(shards: List<Shard>) {
  <section class="drawer">
    <h3>"The drawer " <small>"Glass sells for half its price"</small></h3>
    if shards.is_empty() {
      <p class="hint">
        "Set a shard aside to try the chamber without it. You can put it back, or sell it."
      </p>
    }
    <ul>
      for shard in shards key shard.piece.id {
        entry = entry_for(shard)
        (id, glass) = (entry.id, entry.glass)
        <li>
          <Name entry={entry}/>
          <p class="figures">"Adds " <Adds entry={entry}/> " · Earned {money(entry.earned)}"</p>
          <button
            class="small"
            aria-label="Put back {full_name(id, glass)}"
            on.click={trade.put_back(id)}
          >
            "Put back"
          </button>
          <button class="small" aria-label="Sell {full_name(id, glass)}" on.click={trade.sell(id)}>
            "Sell for {money(glass.resale_price())}"
          </button>
        </li>
      }
    </ul>
  </section>
}
