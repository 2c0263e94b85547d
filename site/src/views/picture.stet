import browser
import ../paint/reflections { paint_view }
import ../rules/sight { Scene }

// A scene as it looks through the eyepiece. `size` is the most CSS pixels that it's shown across.
pub view Picture(scene: Scene, size: Int, label: Str) {
  var canvas: HTMLCanvasElement? = none
  var scratch: HTMLCanvasElement? = none

  task repaint {
    restart on scene, @canvas, @scratch

    if @canvas is some(canvas) and @scratch is some(scratch) { paint_view(canvas, scratch, scene) }
  }

  <canvas
    class="picture"
    role="img"
    aria-label={label}
    on.mount={
      sharpen(element, size)
      @canvas = element
    }
  ></canvas>
  <canvas hidden on.mount={@scratch = element}></canvas>
}

// Gives a square canvas enough pixels for this screen.
pub fn sharpen(canvas: HTMLCanvasElement, size: Int) {
  pixels = (F64(size) * window.device_pixel_ratio.clamp(1.0, 2.0)).round()
  canvas.width = pixels
  canvas.height = pixels
}
