// A peep that has been kept, in the album or with a commission: its thumbnail, and what that opens.
import browser
import icons { Icon }
import widgets/dialog
import ../paint/reflections { paint_view }
import ../rules/album { Peep }
import ./picture { Picture }
import ./ticket { Ticket }

// `children` is its caption.
pub view Thumbnail(peep: Peep, label: Str, children: view(), on.open) {
  <button class="plain thumbnail" aria-label={label} on.click={on.open()}>
    <Picture scene={peep.scene} size={120} label="Peep {peep.number}"/>
    children()
  </button>
}

// One peep at full size, beside its ticket.
pub view Plate(peep: Peep, on.close) {
  <dialog.Dialog class="plate" aria-label="Peep {peep.number}" on.close={on.close()}>
    <div class="spread" tabindex="-1" autofocus>
      <Picture scene={peep.scene} size={520} label="Peep {peep.number} at full size"/>
      <div class="stack">
        <Ticket peep={peep}/>
        <div class="row">
          <button on.click={await save_print(peep)}>
            <Icon name={icons.download}/>"Save a print"
          </button>
          <button class="primary end" on.click={on.close()}>"Close"</button>
        </div>
      </div>
    </div>
  </dialog.Dialog>
}

const print_pixels = 1600

fn save_print(peep: Peep) {
  print = blank_canvas(print_pixels)
  paint_view(print, blank_canvas(0), peep.scene)
  image = (await print.blob("image/png")) else return
  Files.download(File([image], "peep-{peep.number}.png"))
}

fn blank_canvas(side: Int) -> HTMLCanvasElement {
  canvas = document.create_element("canvas")
  canvas.width = side
  canvas.height = side
  canvas
}
