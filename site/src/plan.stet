// Where things stand in the restaurant, which is seen from the side. The unit is the width of a
// cell of batter, and y runs up from the foot of the back wall.
import shading { Vec2, vec2 }

pub const counter_top: F32 = 48
pub const bowl_place = vec2(0, 68.5)
pub const dish_place = vec2(46, counter_top)
pub const oven_place = vec2(122, counter_top)
pub const oven_size = vec2(50, 44)

// The first door leads out of the kitchen, and each table has a lamp over it.
pub const doors: [F32; 3] = [220, 745, 1275]
pub const windows: [F32; 5] = [325, 535, 855, 1065, 1385]
pub const tables: [F32; 5] = [420, 630, 950, 1160, 1480]
pub const far_wall: F32 = 1580

// The middle of each dining room's trolley run, which lies between the doors and the tables.
pub const trolley_runs: [F32; 3] = [535, 859, 1389]

pub const table_top: F32 = 44
pub const sill: F32 = 62
pub const ceiling: F32 = 146

// The length of one of the chef's steps.
pub const stride: F32 = 32

// Whether a place is in line with the dish's place on the counter, at any height.
pub fn is_over_dish_place(at: Vec2) -> Bool { (at.x - dish_place.x).abs() <= 19 }

// Whether a place is in the oven's mouth.
pub fn is_over_oven(at: Vec2) -> Bool {
  offset = at - oven_place
  offset.x.abs() <= oven_size.x / 2 and 0 <= offset.y <= oven_size.y
}
