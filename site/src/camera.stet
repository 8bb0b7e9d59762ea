import shading { Camera2d, Vec2, vec2 }

// Shows at least `span` around `center`, and more in whichever direction the window has room.
// `aspect` is the window's width over its height.
pub data Camera { center: Vec2, span: Vec2, aspect: F32 = 1.6 }

pub fn Camera.size(self) -> Vec2 {
  height = max(@span.y, @span.x / @aspect)
  vec2(height * @aspect, height)
}

// The place in the world under a point that runs from (0, 0) to (1, 1) down the window.
pub fn Camera.to_world(self, point: Vec2) -> Vec2 {
  @center + (point - 0.5) * @size() * vec2(1, -1)
}

// Whether any part of something that stands at x might be in the picture.
pub fn Camera.is_near(self, x: F32) -> Bool { (x - @center.x).abs() < @size().x / 2 + 110 }

pub fn Camera.view(self) -> Camera2d {
  Camera2d { top_left: @to_world(Vec2.zero()), size: @size() * vec2(1, -1) }
}

test "a narrow window still shows the whole span, with y running up" {
  camera = Camera { center: vec2(10, 50), span: vec2(100, 60), aspect: 0.5 }
  expect camera.to_world(vec2(0, 0)) == vec2(-40, 150)
  expect camera.to_world(vec2(1, 1)) == vec2(60, -50)
}
