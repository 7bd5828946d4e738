// The canvas: it passes input to the game, and steps it and draws it on each frame.
import browser
import gpu
import graphics
import shading { Vec2, vec2 }
import ./aim { Hand }
import ./draw/camera
import ./draw/lens { Lens }
import ./draw/picture { Picture }
import ./game { Game }

// The picture is costly for each pixel, so a very fine screen gets a slightly coarser one.
const most_pixels = 2_600_000

pub var has_gpu: Bool? = none

// A browser may take its GPU away, as after a long sleep, and then have none for a while.
task find_gpu {
  loop {
    @has_gpu = await gpu.start()
    if @has_gpu == true {
      await gpu.lost()
      @has_gpu = none
    }

    await sleep(2s)
  }
}

pub view Canvas(edit game: Game) {
  var mounted: HTMLCanvasElement? = none

  task play {
    run while @has_gpu == true and @mounted is some(canvas)

    var picture = Picture.new(@game.stone.outline)
    var last_frame = await Window.next_frame()
    loop {
      now = await Window.next_frame()

      // A hidden tab gets no frames, so the gap is limited.
      @game.step(F32(min(now - last_frame, 250.0) / 1000.0))
      last_frame = now
      graphics.resize_to_display(canvas, most_pixels: most_pixels)
      picture.draw(canvas, @game, F32(now / 1000.0))
    }
  }

  // The stone under the loupe can't be seen, so a press there only moves the loupe off it. With no
  // GPU, no loupe is drawn.
  fn press_pointer(event: PointerEvent) {
    (hand, at) = (Hand.pointer(event.id), place_of(event))
    glass = Lens.new(@game.loupe, camera.framing_of(event.width, event.height))
    if @has_gpu == true and glass.hides(at) { @game.point(hand, at) } else { @game.press(hand, at) }
  }

  // The arrows stand in for a pointer, and Enter or Space for its button. With Shift their steps
  // are fine enough for the thinnest vein.
  fn press_key(event: KeyEvent) {
    stride: F32 = if event.shift { 2 } else { 40 }
    at = @game.aim?.to else @game.loupe.goal
    match event.key {
      "ArrowLeft" => @game.point(:keys, at - vec2(stride, 0))
      "ArrowRight" => @game.point(:keys, at + vec2(stride, 0))
      "ArrowUp" => @game.point(:keys, at - vec2(0, stride))
      "ArrowDown" => @game.point(:keys, at + vec2(0, stride))
      "Escape" => @game.cancel_aim(:keys)
      _ if is_hammer(event) => if not event.repeat { @game.press(:keys, @game.loupe.goal) }
      else => return
    }

    event.prevent_default()
  }

  <canvas
    role="application"
    tabindex="0"
    aria-description="The arrow keys move the loupe, finely with Shift. Enter strikes there, and while it's held the arrows aim."
    aria-label="A dark stone on a beach, with {@game.stone.episodes.size.with_noun("vein", "veins")}"
    on.mount={@mounted = element}
    on.keydown={press_key(event)}
    on.keyup={if is_hammer(event) { @game.release(:keys) }}
    on.blur={@game.cancel_aim(:keys)}
    on.pointerdown={if event.button == 0 { press_pointer(event) }}
    on.pointermove={@game.point(:pointer(event.id), place_of(event))}
    on.pointerup={@game.release(:pointer(event.id))}
    on.pointercancel={@game.cancel_aim(:pointer(event.id))}
  ></canvas>
}

fn place_of(event: PointerEvent) -> Vec2 {
  camera.place_at(event.x, event.y, event.width, event.height)
}

fn is_hammer(event: KeyEvent) -> Bool { event.key == "Enter" or event.key == " " }
