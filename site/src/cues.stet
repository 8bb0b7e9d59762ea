// Works out what there is to hear, by comparing each moment with the last.
import ./bowl
import ./order { Order }
import ./tray { Jolt }

pub type Cue = plop | pop | thud(force: F32) | bell | trolley_bell | applause(stars: Int)

pub data Heard {
  is_dipped: Bool = false,
  rows: Int = 0,
  burst: Int = 0,
  is_done: Bool = false,
  stars: Int? = none,
  trolleys: List<F32> = [],
}

pub fn listen(order: Order) -> Heard {
  Heard {
    is_dipped: order.bowl.spatula.y < bowl.surface,
    rows: order.souffle.rows(),
    burst: order.souffle.cells.count(c => c.is_burst),
    is_done: order.is_done(),
    stars: order.spoken_verdict().map(verdict => verdict.stars()),
    trolleys: order.trolley_warnings(),
  }
}

// If several things happen at once, the one that matters most is heard.
pub fn between(before: Heard, now: Heard, jolt: Jolt?) -> Cue? {
  if before.stars is none and now.stars is some(stars) { return :applause(stars) }
  if now.trolleys.any(run => not before.trolleys.has(run)) { return :trolley_bell }
  if jolt is some(felt) { return :thud(felt.force) }
  if now.is_done and not before.is_done { return :bell }
  if now.burst > before.burst { return :pop }
  if now.rows > before.rows or (now.is_dipped and not before.is_dipped) { return :plop }
  none
}

expect between(Heard {}, Heard { burst: 1 }, none) == some(Cue.pop)
expect between(Heard { is_done: true }, Heard { is_done: true }, none) is none
