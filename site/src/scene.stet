// Draws the world from far to near.
import browser
import graphics as g
import shading { black }
import ./backdrop
import ./bowl_art
import ./dining_art
import ./figure
import ./guest_art
import ./guests { Guest }
import ./guides
import ./hazards
import ./kitchen_art
import ./order { coolest_oven, hottest_oven }
import ./plan
import ./section_art { Pose }
import ./sketch { Shape }
import ./tasting
import ./window_art
import ./world { World }

pub fn draw(world: World, canvas: HTMLCanvasElement) {
  frame = g.Frame.new(canvas)
  (order, camera) = (world.order, world.camera)
  (blur, time) = (camera.size().y / F32(frame.height), order.time())
  pose = Pose {
    at: order.tray.at,
    lean: order.tray.sway,
    shows_heat: world.shows_heat,
    spoonful: tasting.pose_of(order).spoonful,
  }

  souffle = section_art.Picture(order.souffle, order.guest.flavor, pose)
  bowl = bowl_art.Picture(order)

  frame.render_to_screen(black, (edit pass) => {
    pass.camera = camera.view()
    pass.fill(pixel => backdrop.color_at(pixel.position_2d(), camera.center.x, time, blur))
    window_art.draw(edit pass, camera.center.x, time, blur)
    sketch.draw(edit pass, scenery(world), blur)
    bowl.draw(edit pass, blur)
    souffle.draw(edit pass, blur)
    sketch.draw(edit pass, foreground(world), blur)
  })
}

fn scenery(world: World) -> List<Shape> {
  (order, camera) = (world.order, world.camera)
  heat = F32(order.oven - coolest_oven) / (hottest_oven - coolest_oven)
  var shapes = List<Shape>()
  if camera.is_near(plan.dish_place.x) { shapes += kitchen_art.furniture() }
  if camera.is_near(plan.oven_place.x) { shapes += kitchen_art.oven(heat, order.time()) }
  for door in hazards.doors_at(order.time()) { shapes += dining_art.door(door) }
  for guest in Guest.all {
    if camera.is_near(guest.table_x()) { shapes += dining(world, guest) }
  }

  shapes += world.chef_figure.shapes(order)
  for trolley in order.trolleys() {
    if camera.is_near(trolley.x) { shapes += dining_art.trolley(trolley) }
  }

  shapes
}

// Those who have eaten go on showing what they thought of it.
fn dining(world: World, guest: Guest) -> List<Shape> {
  time = world.order.time()
  pose = if guest == world.order.guest { tasting.pose_of(world.order) } else { tasting.waiting }
  joy = world.stars_from(guest).map(figure.joy_for) else 0.2
  guest_art.seated(guest, joy, pose.gape, pose.hand, time)
    + dining_art.table_at(guest.table_x(), time)
}

fn foreground(world: World) -> List<Shape> {
  var shapes = bowl_art.utensils(world.order) + tasting.ruler(world.order)
  shapes += tasting.spoon(tasting.pose_of(world.order), world.order.guest.table_x())
  shapes += world.puffs.shapes()
  if not world.is_chef_cooking { shapes += guides.shapes(world.order) }
  for x in plan.windows {
    if world.camera.is_near(x) { shapes += window_art.draft(x, world.order.time()) }
  }

  shapes
}
