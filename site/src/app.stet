// A Penny a Peep: run a kaleidoscope booth at the fair.
import ./game
import ./money { money }
import ./views/chamber { Chamber }
import ./views/eyepiece { Eyepiece }
import ./views/lately { SeenLately }
import ./views/shop { Shop }
import ./views/ticket { Handbill, Ticket }

view Page() {
  <div class="booth dark">
    <header class="marquee">
      <h1>"A Penny a Peep"</h1>
      <p class="purse"><small>"Purse"</small><strong>{money(game.booth.purse)}</strong></p>
    </header>
    <main>
      <Eyepiece/>
      <div class="takings">
        if game.booth.last_peep is some(peep) { <Ticket peep={peep}/> } else { <Handbill/> }
      </div>
      <div class="instruments">
        <Chamber/>
        <SeenLately memory={game.booth.memory}/>
      </div>
      <div class="panel counter"><Shop/></div>
    </main>
  </div>
}
