// A Penny a Peep: run a kaleidoscope booth at the fair.
import ./game
import ./money { money }
import ./views/eyepiece { Eyepiece }

view Page() {
  <div class="booth dark">
    <header class="marquee">
      <h1>"A Penny a Peep"</h1>
      <p class="purse"><small>"Purse"</small><strong>{money(game.booth.purse)}</strong></p>
    </header>
    <main>
      <Eyepiece/>
    </main>
  </div>
}
