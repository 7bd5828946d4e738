// Draws a frame.
import browser
import graphics { Frame }
import shading { black, rgb, smoothstep }
import ../game { Game }
import ./camera
import ./slab { Slab }
import ./veins { Veins }

// Everything here can be made again from the game, as it has to be if the GPU is lost.
pub type Picture { veins: Veins }

pub fn Picture.new() -> Picture { Picture { veins: Veins.new() } }

pub fn Picture.draw(edit self, canvas: HTMLCanvasElement, game: Game, time: F32) {
  @veins.show(game.stone, game.playback.showing)
  frame = Frame.new(canvas)
  framing = camera.framing(F32(frame.width) / F32(frame.height))
  blur = framing.size.y / F32(frame.height)
  slab = Slab { outline: game.stone.outline, time }
  frame.render_to_screen(black, (edit pass) => {
    pass.camera = framing
    pass.fill(pixel => {
      point = pixel.position_2d()
      sand = rgb(0.4, 0.33, 0.24)
      cover = smoothstep(-blur, blur, slab.outline.depth(point))
      if cover == 0 { return sand }
      sand.mix(slab.color_at(@veins, point, blur), cover)
    })
  })
}
