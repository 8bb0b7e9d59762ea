// A soufflé in the oven.
import browser
import graphics as g
import shading { Camera2d, srgb, vec2 }
import ./grid
import ./heat
import ./section_art { Picture, Pose }
import ./souffle { Souffle }

pub type World { souffle: Souffle, steps: Int = 0 }

pub fn World.new() -> World {
  var souffle = Souffle()
  for _ in 0..13 { souffle.pour_row([360; grid.columns], 1) }
  World { souffle }
}

pub fn World.step(edit self) {
  @steps += 1
  if @steps % 3 == 0 { @souffle.tick(heat.oven_at(190)) }
}

pub fn World.draw(self, canvas: HTMLCanvasElement) {
  frame = g.Frame.new(canvas)
  blur = 40 / F32(frame.height)
  width = blur * F32(frame.width)
  picture = Picture(@souffle, :cheese, Pose { at: vec2(0, 0) })
  frame.render_to_screen(srgb(0x30140c), (edit pass) => {
    pass.camera = Camera2d { top_left: vec2(-width / 2, 35), size: vec2(width, -40) }
    picture.draw(edit pass, blur)
  })
}
