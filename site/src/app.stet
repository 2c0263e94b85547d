// A Penny a Peep: run a kaleidoscope booth at the fair.
import icons { Icon }
import widgets/dialog
import widgets/shortcuts
import widgets/tabs
import widgets/toasts
import widgets/tooltips
import ./chimes
import ./clockwork
import ./fanfare
import ./game
import ./keys { Shortcut }
import ./money { money }
import ./presses
import ./rules/album { Peep }
import ./rules/booth { Booth }
import ./trade
import ./tube
import ./views/chamber { Chamber }
import ./views/commissions { Commissions }
import ./views/eyepiece { Eyepiece }
import ./views/gallery { Gallery }
import ./views/help { Help }
import ./views/ledger { Ledger }
import ./views/plate { Plate }
import ./views/renown { PrizeGiving, Renown }
import ./views/shop { Shop }
import ./views/slip { Slip }
import ./views/ticket { Handbill, Ticket }

// Apart from the first, a new booth comes only from starting over, once the player has said yes.
claim before game.start_over() { dialog.confirm returned true }
claim never uses Booth.new except [game.start_over, game.saved]

// Only these write to the browser's storage. Looking at something, saving a print, closing a dialog
// and saying no must never change the saved game, so none of those belongs here.
claim never uses Storage.set except [
  tube.collect,
  trade.buy,
  trade.toggle_pin,
  trade.fit_mirrors,
  trade.set_aside,
  trade.put_back,
  trade.sell,
  game.start_over,
  chimes.toggle,
]

// Nor can another control borrow one of them.
claim never uses trade.buy except [shop.ForSale]
claim never uses trade.toggle_pin except [Chamber]
claim never uses trade.fit_mirrors except [shop.MirrorsTile]
claim never uses trade.set_aside except [ledger.Cell]
claim never uses trade.put_back except [ledger.Drawer]
claim never uses trade.sell except [ledger.Drawer]
claim never uses tube.collect except [tube.play]
claim never uses clockwork.wind except [Eyepiece, run]

// Stopping a turn counts as using it, which is why tube.stop is here.
claim never uses tube.play except [Eyepiece, run, clockwork.keep_turning, tube.stop]

// These are public only so that one part of the game can call another.
claim never uses clockwork.start except [trade.buy]
claim never uses fanfare.greet except [tube.collect]
claim never uses tube.stop except [game.stand_still]
claim never uses clockwork.stop except [game.stand_still]
claim never uses fanfare.clear except [game.stand_still]

table Counter | label: Str {
  shop        | "Shop"
  shards      | "Shards"
  commissions | "Commissions"
  album       | "Album"
}

var counter = Counter.shop

// The shard whose row is being pointed at, or that has the focus in the chamber.
var marked: Int? = none

// A row that's taken away never hears the pointer or the focus leave it.
task unmark {
  run while @marked is not none and not game.booth.scene().pieces.any(piece => piece.id == @marked)

  @marked = none
}

var shows_help = false
var listener = shortcuts.Listener()

fn run(shortcut: Shortcut) {
  match shortcut {
    :turn => tube.play(:turn)
    :nudge => tube.play(:nudge)
    :clockwork => clockwork.wind(not clockwork.is_wound)
    :sound => chimes.toggle()
    :help => @shows_help = true
  }
}

view Page() {
  <div
    class="booth dark"
    on.mount={presses.drop_second_halves()}
    on.keydown={if @listener.press(event, keys.commands) is some(id) { run(id) }}
  >
    <header class="marquee">
      <h1>"A Penny a Peep"</h1>
      <Renown/>
      <p class="purse"><small>"Purse"</small><strong>{money(game.booth.purse)}</strong></p>
      <div class="tools">
        <button
          class="ghost icon"
          aria-label="Sound"
          aria-pressed={chimes.is_on}
          on.click={chimes.toggle()}
        >
          if chimes.is_on { <Icon name={icons.volume_2}/> } else { <Icon name={icons.volume_x}/> }
        </button>
        <button class="ghost icon" aria-label="How to play" on.click={@shows_help = true}>
          <Icon name={icons.circle_question_mark}/>
        </button>
      </div>
    </header>
    <main>
      if game.is_save_unreadable {
        <p class="alert warning" role="alert">
          "Your saved game couldn't be read, so this is a new booth. If you play on, it takes the old "
          "one's place."
        </p>
      }
      <Eyepiece/>
      <Chamber marked={@marked} on.point={@marked = value}/>
      <div class="takings">
        <div role="status">
          if game.booth.last_peep is some(peep) { <Slip orders={game.booth.orders} peep={peep}/> }
        </div>
        if game.booth.last_peep is some(peep) { <Ticket peep={peep}/> } else { <Handbill/> }
      </div>
      <div class="panel counter">
        <tabs.Tabs
          id="counter"
          aria-label="The counter"
          items={Counter.all}
          selected={@counter}
          on.select={
            @counter = value
            @marked = none
          }
        >
          view label(tab) { {tab.label} }
        </tabs.Tabs>
        <tabs.Panel id="counter" key={game.booth_number}><OpenPart/></tabs.Panel>
      </div>
    </main>
    if fanfare.prizewinner is some(winner) {
      <PrizeGiving winner={winner} on.close={fanfare.accept_prize()}/>
    }
    if @shows_help { <Help on.close={@shows_help = false}/> }
    <dialog.ConfirmDialog/>
    <toasts.ToastList/>
    <tooltips.Tooltips/>
  </div>
}

// The part of the counter that's open. It starts afresh with each booth, which closes an old peep.
view OpenPart() {
  // This is a copy, so that a peep stays open even if a better one takes its page in the album.
  var opened: Peep? = none

  match @counter {
    :shop => <Shop/>
    :shards => <Ledger on.point={@marked = value}/>
    :commissions => <Commissions
      orders={game.booth.orders}
      resting={game.booth.scene()}
      on.open={@opened = value}
    />
    :album => <Gallery album={game.booth.album} on.open={@opened = value}/>
  }
  if @opened is some(peep) { <Plate peep={peep} on.close={@opened = none}/> }
}
