// A canvas that asks to be painted whenever the scene moves or its own size changes.
import browser
import ./animation
import ./game

pub view Picture(on.paint: HTMLCanvasElement, ...canvas) {
  var mounted: HTMLCanvasElement? = none
  var resizes = 0

  task repaint {
    restart on game.scene, animation.now, @resizes

    await next_draw()
    if @mounted is some(element) { await on.paint(element) }
  }

  <canvas
    on.mount={
      @mounted = element
      ResizeObserver(_ => @resizes += 1).observe(element)
    }
    ...
  ></canvas>
}
