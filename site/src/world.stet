// A soufflé in the oven.
import browser
import graphics as g
import shading { black, vec2 }
import ./backdrop
import ./camera { Camera }
import ./kitchen_art
import ./plan
import ./sketch
import ./grid
import ./heat
import ./section_art { Picture, Pose }
import ./souffle { Souffle }

pub type World { souffle: Souffle, steps: Int = 0 }

pub fn World.new() -> World {
  var souffle = Souffle()
  for _ in 0..13 { souffle.pour_row([360; grid.columns], 1) }
  World { souffle }
}

pub fn World.step(edit self) {
  @steps += 1
  if @steps % 3 == 0 { @souffle.tick(heat.oven_at(190)) }
}

pub fn World.draw(self, canvas: HTMLCanvasElement) {
  frame = g.Frame.new(canvas)
  camera = Camera {
    center: vec2(60, 70),
    span: vec2(170, 170),
    aspect: F32(frame.width) / F32(frame.height),
  }

  (blur, time) = (camera.size().y / F32(frame.height), F32(@steps) / 60)
  picture = Picture(@souffle, :cheese, Pose { at: plan.oven_place })
  frame.render_to_screen(black, (edit pass) => {
    pass.camera = camera.view()
    pass.fill(pixel => backdrop.color_at(pixel.position_2d(), camera.center.x, time, blur))
    sketch.draw(edit pass, kitchen_art.furniture() + kitchen_art.oven(0.5, time), blur)
    picture.draw(edit pass, blur)
  })
}
