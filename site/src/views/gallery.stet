// The album of the best-paying views.
import browser
import icons { Icon }
import widgets/dialog
import ../money { money }
import ../paint/reflections { paint_view }
import ../rules/album { Album, Peep, album_pages }
import ./picture { Picture }
import ./ticket { Ticket }

pub view Gallery(album: Album) {
  // This is a copy, so that a peep stays open even if a better one takes its page.
  var opened: Peep? = none

  <div class="gallery">
    <ol>
      for peep in album.peeps {
        <li>
          <button
            class="plain"
            aria-label="Open peep {peep.number}, which paid {money(peep.paid())}"
            on.click={@opened = peep}
          >
            <Picture scene={peep.scene} size={120} label="Peep {peep.number}"/>
            <b>{money(peep.paid())}</b>
            <small>"Peep no. {peep.number.with_commas()}"</small>
          </button>
        </li>
      }
      for _ in album.peeps.size..album_pages { <li class="blank" aria-hidden="true"></li> }
    </ol>
    <p class="hint">
      if album.peeps.is_empty() {
        "Your {album_pages} best-paying views will be kept here. Give the tube a turn."
      } else {
        "Your best-paying views. Open one to see its ticket, or to save a print."
      }
    </p>
  </div>
  if @opened is some(peep) { <Plate peep={peep} on.close={@opened = none}/> }
}

// One peep at full size, beside its ticket.
pub view Plate(peep: Peep, on.close) {
  <dialog.Dialog class="plate" aria-label="Peep {peep.number}" on.close={on.close()}>
    <div class="spread" tabindex="-1" autofocus>
      <Picture scene={peep.scene} size={520} label="Peep {peep.number} at full size"/>
      <div class="stack">
        <Ticket peep={peep}/>
        <div class="row">
          <button on.click={await save_print(peep)}>
            <Icon name={icons.download}/>"Save a print"
          </button>
          <button class="primary end" on.click={on.close()}>"Close"</button>
        </div>
      </div>
    </div>
  </dialog.Dialog>
}

const print_pixels = 1600

fn save_print(peep: Peep) {
  print = blank_canvas(print_pixels)
  paint_view(print, blank_canvas(0), peep.scene)
  image = (await print.blob("image/png")) else return
  Files.download(File([image], "peep-{peep.number}.png"))
}

fn blank_canvas(side: Int) -> HTMLCanvasElement {
  canvas = document.create_element("canvas")
  canvas.width = side
  canvas.height = side
  canvas
}
