// The dish on the move: how it follows the hand, how the soufflé sways, and what jolts it.
import shading { Vec2, abs, floor, mix, smoothstep, vec2 }
import ./hazards { Door, Trolley }
import ./plan

pub const walking_speed: F32 = 90
const running_speed: F32 = 150
const crouching_speed: F32 = 62
pub const lowest: F32 = 28
pub const highest: F32 = 84
const half_width: F32 = 15

// A low dish touches a trolley when their middles are closer than this.
const trolley_clearance = half_width + hazards.trolley_half_width

// No trolley can touch a dish that's further than this from the middle of its run.
pub const trolley_range = hazards.trolley_reach + trolley_clearance

// A soufflé can sway this far without harm.
const safe_sway: F32 = 2.9

pub type Cause = door | trolley | lurch | footfall | landing
pub data Jolt { force: F32, cause: Cause }

// What has knocked the dish. `side` is 1 if it's to the right of the trolley, and -1 if not.
pub type Blow = door | trolley(side: F32)

// `stagger` is the seconds that are left of reeling from the last `blow`.
pub type Tray {
  pub readonly at: Vec2,
  pub readonly velocity: Vec2 = Vec2.zero(),
  pub readonly sway: F32 = 0,
  pub readonly stagger: F32 = 0,
  pub readonly blow: Blow = :door,
  sway_speed: F32 = 0,
  last_speed: F32 = 0,
}

pub fn Tray.new(at: Vec2) -> Tray { Tray { at } }

// The part of the soufflé that stands above the rim, and feels the drafts.
pub fn Tray.crown(self) -> Vec2 { @at + vec2(0, 20) }

// How much faster than a brisk walk the dish is going.
pub fn Tray.haste(self) -> F32 { max(abs(@velocity.x) - walking_speed - 10, 0) }

pub fn Tray.is_running(self) -> Bool { @haste() > 0 }

pub fn Tray.clears_trolleys(self) -> Bool { @at.y >= hazards.trolley_top }

// A dish that's turning back has no speed for an instant, but it isn't resting.
pub fn Tray.is_resting(self) -> Bool { max(@velocity.length(), @last_speed) < 1 }

// Moves for one short step, gathering speed toward the `wanted` velocity.
pub fn Tray.carry(
  edit self,
  wanted: Vec2,
  doors: [Door],
  trolleys: [Trolley],
  seconds: F32,
) -> Jolt? {
  from = @at
  @last_speed = @velocity.length()
  change = (@possible(wanted) - @velocity) * seconds * 4.5
  @velocity += change
  @at += @velocity * seconds
  @stagger = max(@stagger - seconds, 0)

  lurch = @swing(change.x + change.y * 0.6, seconds)
  for door in doors {
    if @meet_door(door) is some(knock) { return knock }
  }

  for trolley in trolleys {
    if @meet_trolley(trolley) is some(knock) { return knock }
  }

  if lurch is none { @footfall(from) } else { lurch }
}

// Moves smoothly to a resting place, with no risk of a jolt.
pub fn Tray.glide(edit self, to: Vec2, seconds: F32) {
  @last_speed = @velocity.length()
  change = ((to - @at) * 3.5 - @velocity) * seconds * 14
  @velocity += change
  @at += @velocity * seconds
  @stagger = 0
  _ = @swing(change.x * 0.3, seconds)
}

// Crouching is slow, and the hand eases off near the ends of its reach.
fn Tray.possible(self, wanted: Vec2) -> Vec2 {
  if @stagger > 0 and @blow == :door { return Vec2.zero() }

  // A trolley can go on pushing for seconds, so the dish can still be lifted or drawn away.
  is_barred = @stagger > 0 and @blow is :trolley(side) and wanted.x * side < 0
  fastest = vec2(mix(crouching_speed, running_speed, smoothstep(34, 48, @at.y)), 80)
  vec2(if is_barred { 0 } else { wanted.x }, wanted.y)
    .min((vec2(plan.far_wall - 40, highest) - @at) * 2.5)
    .max((vec2(plan.dish_place.x, lowest) - @at) * 2.5)
    .min(fastest)
    .max(-fastest)
}

// The soufflé is a spring. It's hurt at the far end of a swing that's too wide.
fn Tray.swing(edit self, push: F32, seconds: F32) -> Jolt? {
  was_outward = @sway * @sway_speed > 0
  @sway_speed -= push * 0.5 + (@sway * 85 + @sway_speed * 3) * seconds
  has_turned = was_outward and @sway * @sway_speed <= 0
  @sway += @sway_speed * seconds
  if not has_turned or abs(@sway) <= safe_sway { return none }
  Jolt { force: (abs(@sway) - safe_sway) * 90, cause: :lurch }
}

fn Tray.meet_door(edit self, door: Door) -> Jolt? {
  gap = @at.x - door.edge()
  if not door.is_in_the_way() or abs(gap) >= half_width { return none }
  side: F32 = if gap < 0 { -1 } else { 1 }
  closing_speed = (door.edge_speed() - @velocity.x) * side
  if closing_speed <= 0 { return none }

  @velocity.x = door.edge_speed() + side * 30
  @blow = :door
  @knock(side, closing_speed, :door)
}

// A dish that's lowered onto the load is knocked too, and slides off the nearer end.
fn Tray.meet_trolley(edit self, trolley: Trolley) -> Jolt? {
  gap = @at.x - trolley.x
  if @clears_trolleys() or abs(gap) >= trolley_clearance { return none }
  side: F32 = if gap < 0 { -1 } else { 1 }
  closing_speed = (trolley.speed - @velocity.x) * side
  if closing_speed > -30 { @velocity.x = trolley.speed + side * 30 }
  @velocity.y = max(@velocity.y, 0)
  @blow = :trolley(side)
  @knock(side, max(closing_speed, 0), :trolley)
}

// A door or a trolley goes on pushing whoever it has hit, but it only knocks once.
fn Tray.knock(edit self, side: F32, closing_speed: F32, cause: Cause) -> Jolt? {
  if replace(edit @stagger, 0.45) > 0 { return none }
  @sway_speed -= side * 26
  Jolt { force: 120 + closing_speed * 2.4, cause }
}

fn Tray.footfall(self, from: Vec2) -> Jolt? {
  if not @is_running() or floor(from.x / plan.stride) == floor(@at.x / plan.stride) { return none }
  Jolt { force: @haste() * 0.45, cause: :footfall }
}
