// Draws the world from far to near.
import browser
import graphics as g
import shading { black }
import ./backdrop
import ./bowl_art
import ./kitchen_art
import ./order { coolest_oven, hottest_oven }
import ./section_art { Pose }
import ./sketch
import ./world { World }

pub fn draw(world: World, canvas: HTMLCanvasElement) {
  frame = g.Frame.new(canvas)
  (order, camera) = (world.order, world.camera)
  (blur, time) = (camera.size().y / F32(frame.height), order.time())
  pose = Pose { at: order.tray.at, lean: order.tray.sway, shows_heat: world.shows_heat }
  souffle = section_art.Picture(order.souffle, order.guest.flavor, pose)
  bowl = bowl_art.Picture(order)

  frame.render_to_screen(black, (edit pass) => {
    pass.camera = camera.view()
    pass.fill(pixel => backdrop.color_at(pixel.position_2d(), camera.center.x, time, blur))
    sketch.draw(edit pass, scenery(world), blur)
    bowl.draw(edit pass, blur)
    souffle.draw(edit pass, blur)
    sketch.draw(edit pass, bowl_art.utensils(order), blur)
  })
}

fn scenery(world: World) -> List<sketch.Shape> {
  order = world.order
  heat = F32(order.oven - coolest_oven) / (hottest_oven - coolest_oven)
  kitchen_art.furniture() + kitchen_art.oven(heat, order.time())
}
