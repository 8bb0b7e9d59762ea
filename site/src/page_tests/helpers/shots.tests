// How the page's tests look at the picture, and point at places in the room.
import test_tabs { BrowserTab, TestColor, css, wait }

// A drawn frame, in which the camera is centered on (x, y) and shows `height` of the world.
pub data Shot { tab: BrowserTab, x: F64, y: F64, height: F64 }

pub fn look(tab: BrowserTab, x: F64, y: F64, height: F64) -> Shot {
  tab.set_gpu_drawing(true)
  wait(500ms)
  Shot { tab, x, y, height }
}

pub fn Shot.pixel(self, x: F64, y: F64) -> (F64, F64) {
  canvas = @tab.bounding_box(css("canvas"))
  scale = canvas.height / @height
  (canvas.width / 2 + (x - @x) * scale, canvas.height / 2 - (y - @y) * scale)
}

pub fn Shot.color(self, x: F64, y: F64) -> TestColor {
  (across, down) = @pixel(x, y)
  @tab.color_at(css("canvas"), across, down)
}

// The colors up a line, half a cell's width apart.
pub fn Shot.column(self, x: F64, from: F64, to: F64) -> List<TestColor> {
  List.filled_by(((to - from) * 2).to_int_clamped(0, 200), k => @color(x, from + F64(k) / 2))
}

// Where a line across the picture has a color that passes a test.
pub fn Shot.places_across(
  self,
  y: F64,
  from: F64,
  to: F64,
  is_wanted: fn(TestColor) -> Bool,
) -> List<F64> {
  List
    .filled_by(((to - from) * 2).to_int_clamped(0, 200), k => from + F64(k) / 2)
    .filter(x => is_wanted(@color(x, y)))
}

// ## Colors

pub fn is_white(c: TestColor) -> Bool { min(c.r, min(c.g, c.b)) > 170 and c.r - c.b < 50 }
pub fn is_yellow(c: TestColor) -> Bool { c.r > 190 and c.g > 140 and c.r - c.b > 50 }
pub fn is_red(c: TestColor) -> Bool { c.r > 110 and c.r > 2 * c.g }
pub fn is_brown(c: TestColor) -> Bool { 120 < c.r < 215 and 60 < c.g < 135 and c.b < 80 }
pub fn is_blue(c: TestColor) -> Bool { c.b > c.r + 25 }
pub fn is_golden(c: TestColor) -> Bool { 165 < c.r < 225 and 95 < c.g < 150 and c.b < 70 }
pub fn is_chestnut(c: TestColor) -> Bool { 110 < c.r < 165 and 45 < c.g < 95 and c.b < 50 }
pub fn is_black(c: TestColor) -> Bool { max(c.r, max(c.g, c.b)) < 70 }
pub fn is_bright(c: TestColor) -> Bool { min(c.r, c.g) > 200 }

// This is brighter than the chef's coat, which is where arrows on the left would be.
pub fn is_chalk(c: TestColor) -> Bool { c.r > 245 and c.g > 236 and 185 < c.b < 208 }

pub fn is_crumb(c: TestColor) -> Bool {
  c.r > 250 and (c.g - 216).abs() < 5 and (c.b - 138).abs() < 8
}

// ## Pointing

pub fn Shot.point_at(self, x: F64, y: F64) {
  (across, down) = @pixel(x, y)
  @tab.point_at(css("canvas"), across, down)
}

// A mouse or a finger that's held down, at a pixel of the picture.
pub data Press { tab: BrowserTab, is_finger: Bool, x: F64, y: F64 }

pub fn Shot.press(self, x: F64, y: F64, is_finger: Bool = false) -> Press {
  (across, down) = @pixel(x, y)
  if is_finger {
    @tab.finger_down(css("canvas"), across, down)
  } else {
    @point_at(x, y)
    @tab.pointer_down()
  }

  Press { tab: @tab, is_finger, x: across, y: down }
}

// Moves evenly to the right, and lets no time pass once it's there.
pub fn Press.slide(edit self, pixels: F64, time: Duration) {
  moves = time.ms() / 50
  for _ in 0..moves {
    wait(50ms)
    @x += pixels / F64(moves)
    if @is_finger {
      @tab.finger_move(css("canvas"), @x, @y)
    } else {
      @tab.point_at(css("canvas"), @x, @y)
    }
  }
}
