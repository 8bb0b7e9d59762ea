// Paints the dish: its far side behind the soufflé, and its cut edge around it.
import shading { Rgba, Vec2, abs, cos, saturate, smoothstep, srgb, vec2 }
import ./paint { box_distance, coverage, over }
import ./section { china_thickness, half_width, rim }

const china = srgb(0xfbf8f2)
const china_shadow = srgb(0x9ea4b8)
const cobalt = srgb(0x2a4fa0)

pub fn far_side_of_dish(at: Vec2, blur: F32) -> Rgba {
  across = at.x / half_width
  flutes = cos(across * (26 + 12 * across * across)) * smoothstep(rim - 2.6, rim - 3.4, at.y)
  color = china
    .mix(china_shadow, saturate(0.4 + across.powi(4) * 0.4 + flutes * 0.12 + (rim - at.y) * 0.015))
    .mix(cobalt, coverage(abs(at.y - rim + 1.4) - 0.3, blur))
  color.opaque() * coverage(
    box_distance(at - vec2(0, rim / 2 - 0.3), vec2(half_width + 0.5, rim / 2 + 0.3), 0),
    blur,
  )
}

pub fn with_cut_china(under: Rgba, at: Vec2, blur: F32) -> Rgba {
  outer_size = vec2(half_width + china_thickness, (rim + china_thickness) / 2)
  outer = box_distance(at - vec2(0, rim - outer_size.y), outer_size, 1.2)
  hollow = box_distance(at - vec2(0, rim), vec2(half_width, rim), 0.7)
  lip = box_distance(vec2(abs(at.x) - half_width - 1, at.y - rim + 0.7), vec2(1, 0.8), 0.6)
  distance = min(max(outer, -hollow), lip)
  over(under, cobalt.mix(china, coverage(distance + 0.2, blur)), coverage(distance, blur))
}
