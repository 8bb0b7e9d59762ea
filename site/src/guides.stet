// Dotted hints in the picture, which show where to drag.
import math { tau }
import shading { Vec2, direction, fract, sin, smoothstep, vec2 }
import ./order { Order }
import ./plan
import ./sketch { Shape, disc, line }

const chalk = 0xfff3c8

pub fn shapes(order: Order) -> List<Shape> {
  match order.stage {
    :folding =>
      folding_loop(order.time(), smoothstep(260, 150, order.bowl.air) * (1 - order.bowl.evenness()))
    :filling if order.has_plenty() => arrows(order.tray.at + vec2(18, 9), vec2(1, 0), order.time())
    :carrying =>
      arrows(vec2(order.guest.table_x(), 74), vec2(0, -1.5), order.time()) + signpost(order)
    else => []
  }
}

// A comet that circles the way a fold goes.
fn folding_loop(time: F32, alpha: F32) -> List<Shape> {
  List.filled_by(26, k => {
    turn = F32(k) / 26
    brightness = fract(turn - time * 0.7).powi(2)
    at = plan.bowl_place + vec2(0, -5) + direction(-turn * tau) * 11
    disc(at, 0.5 + brightness * 1.2, 0xd8402e)
      .finished(:bright, alpha: alpha * (0.3 + 0.7 * brightness))
  })
}

// Points the way whenever the chef is standing still with something that's been in the oven.
fn signpost(order: Order) -> List<Shape> {
  if order.tray.velocity.length() > 12 or order.is_raw() { return [] }
  way = vec2((order.guest.table_x() - order.tray.at.x).sign() * 1.5, 0)
  arrows(order.tray.at + vec2(0, 10) + way * 14, way, order.time())
}

fn arrows(from: Vec2, way: Vec2, time: F32) -> List<Shape> {
  var strokes = List<Shape>()
  for k in 0..3 {
    progress = fract(time * 0.7 + F32(k) / 3)
    tip = from + way * progress * 12
    for side in [way.perpendicular(), -way.perpendicular()] {
      strokes.push(
        line(tip, tip + (side - way) * 2.4, way.length(), chalk)
          .finished(:bright, alpha: sin(progress * tau / 2))
      )
    }
  }

  strokes
}
