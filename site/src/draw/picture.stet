// Draws a frame: first the ground, then the water and the slab over it, and last the marks.
import browser
import gpu
import graphics { Frame, Texture }
import shading { Camera2d, Rgb, Vec2, black, smoothstep, transparent }
import ../game { Game }
import ../outline { Outline }
import ./camera
import ./lens { Lens }
import ./light { sunward }
import ./overlay
import ./shingle { Pebble }
import ./slab { Slab }
import ./surf { Surf }
import ./veins { Veins }

// Everything here can be made again from the game, as it has to be if the GPU is lost. The pebbles
// were scattered round `outline`.
pub type Picture { veins: Veins, outline: Outline, pebbles: gpu.Buffer<Pebble> }

pub fn Picture.new(outline: Outline) -> Picture {
  Picture { veins: Veins.new(), outline, pebbles: gpu.Buffer.of(shingle.scatter(outline)) }
}

// What a shader needs to know about this frame. `blur` is the size of a pixel.
data Scene { framing: Camera2d, blur: F32, slab: Slab, surf: Surf, lens: Lens }

pub fn Picture.draw(edit self, canvas: HTMLCanvasElement, game: Game, time: F32) {
  if @outline != game.stone.outline { self = Picture.new(game.stone.outline) }
  @veins.show(game.stone, game.playback.showing)

  var frame = Frame.new(canvas)
  framing = camera.framing(F32(frame.width) / F32(frame.height))
  scene = Scene {
    framing,
    blur: framing.size.y / F32(frame.height),
    slab: Slab { outline: @outline, polish: game.polish(), time },
    surf: Surf.at(time),
    lens: Lens.new(game.loupe, framing),
  }

  ground = @draw_ground(edit frame, scene)
  frame.render_to_screen(black, (edit pass) => {
    pass.camera = framing
    pass.fill(pixel => scene.color_at(ground, @veins, pixel.position_2d()))
    pass.draw_quads(
      gpu.Buffer.of(overlay.marks_for(game, time)),
      :alpha,
      mark => mark.quad(scene.blur),
      (pixel, mark) => {
        if scene.lens.covers(pixel.position_2d()) { return none }
        mark.color_at(pixel.position_2d(), scene.blur)
      },
    )
  })
}

fn Picture.draw_ground(self, edit frame: Frame, scene: Scene) -> Texture {
  frame.render_to_texture(frame.width, frame.height, transparent, (edit pass) => {
    pass.camera = scene.framing
    pass.fill(pixel => shingle.sand_color(pixel.position_2d(), scene.blur))
    pass.draw_quads(
      @pebbles,
      :alpha,
      pebble => pebble.quad(),
      (pixel, pebble) => pebble.color_at(pixel, scene.blur),
    )
  })
}

fn Scene.color_at(self, ground: Texture, veins: Veins, point: Vec2) -> Rgb {
  (seen, blur) = if @lens.covers(point) {
    (@lens.seen_at(point), @blur / @lens.power())
  } else {
    (point, @blur)
  }

  @lens.frame(@world_color(ground, veins, seen, blur), point, @blur)
}

fn Scene.world_color(self, ground: Texture, veins: Veins, point: Vec2, blur: F32) -> Rgb {
  depth = @slab.outline.depth(point)
  cover = smoothstep(-blur, blur, depth)
  var color = black
  if cover < 1 { color += @beach_color(ground, point, -depth) * (1 - cover) }
  if cover > 0 { color += @slab.color_at(veins, point, blur) * cover }
  color
}

fn Scene.beach_color(self, ground: Texture, point: Vec2, from_slab: F32) -> Rgb {
  seen = point + @surf.refraction(point)
  washed =
    @surf.wash(ground.sample((seen - @framing.top_left) / @framing.size).rgb(), point, from_slab)
  shadow = smoothstep(-45, 25, @slab.outline.depth(seen + sunward.xy() * 75))
  washed * (1 - shadow * 0.62) * (1 - smoothstep(26, -6, from_slab) * 0.55)
}
