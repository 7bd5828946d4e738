// The page: it passes input to the stone, and draws it on each frame.
import browser
import gpu
import graphics
import ./draw/camera
import ./draw/picture { Picture }
import ./fracture { Blow }
import ./stone { Stone }

// The picture is costly for each pixel, so a very fine screen gets a slightly coarser one.
const most_pixels = 2_600_000

var screen: HTMLCanvasElement? = none
var has_gpu: Bool? = none
var slab = Stone.new(1)

fn strike(event: PointerEvent) {
  mineral = @slab.unused_minerals().first() else return
  count = @slab.episodes.size
  at = camera.place_at(event.x, event.y, event.width, event.height)
  _ = @slab.strike(Blow { at, angle: F32(count) * 1.2, force: 0.7, seed: count }, mineral, :stream)
}

// A browser may take its GPU away, as after a long sleep, and then have none for a while.
task find_gpu {
  loop {
    @has_gpu = await gpu.start()
    if @has_gpu == true {
      await gpu.lost()
      @has_gpu = none
    }

    await sleep(2s)
  }
}

task play {
  run while @has_gpu == true and @screen is some(canvas)

  var picture = Picture.new()
  loop {
    now = await Window.next_frame()
    graphics.resize_to_display(canvas, most_pixels: most_pixels)
    picture.draw(canvas, @slab, F32(now / 1000.0))
  }
}

view Page() {
  <main>
    <canvas
      role="img"
      aria-label="A dark stone, crossed by veins"
      on.mount={@screen = element}
      on.pointerdown={strike(event)}
    ></canvas>
    if @has_gpu == false { <p>"This page needs WebGPU."</p> }
  </main>
}
