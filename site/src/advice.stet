// What the page tells the player to do next.
import ./bowl
import ./guests { Crust, Guest }
import ./hazards
import ./measures { Measures }
import ./order { Order, Stage }

pub table title(stage: Stage) -> Str {
  :folding  => "Fold"
  :filling  => "Fill"
  :baking   => "Bake"
  :carrying => "Hurry"
  :tasting  => "The spoon"
}

pub fn hint(order: Order, found: Measures) -> Str {
  crust = order.wish.crust
  match order.stage {
    :folding if order.bowl.is_overworked() => "That's too much! Every stroke now knocks air out."
    :folding if order.bowl.speed > bowl.gentle_speed => "Gently! Beating tires the foam."
    :folding if order.bowl.is_ready() => "Light and even. It's ready for the dish."
    :folding => "Drag in loops: down through the batter, then up into the air."
    :filling if order.has_plenty() => "That's plenty. Drag the dish into the oven."
    :filling => "Hold the bowl to pour. A full dish rises higher, but cooks more slowly."
    :baking if found.crust > crust.best + crust.leeway + 7 => too_brown(crust)
    :baking if order.is_done() => "Now! Grab the dish. It will go on setting as you walk."
    :baking => oven_hint(crust)
    :carrying if order.is_raw() => "It's still raw. Let go of it in the oven."
    :carrying if order.tray.stagger > 0 => match order.tray.blow {
      :door => "Ouch! Wait for the door to swing clear."
      :trolley(_) => "Ouch! Lift the dish over the trolley."
    }
    :carrying if order.tray.is_running() => "Not so fast! Every step is a jolt."
    :carrying if not order.trolley_warnings().is_empty() => if order.tray.clears_trolleys() {
      "Hold it up there until you're past the trolley."
    } else {
      "A trolley! Drag the dish up high, or hold the up arrow."
    }
    :carrying if hazards.draft_at(order.tray.crown(), order.time()) > 0.4 =>
      "Brr! Duck below the sill, or push on."
    :carrying => "Drag, or use the arrows. Time the doors, duck the drafts, don't run."
    :tasting => "Hold your breath…"
  }
}

table oven_hint(crust: Crust) -> Str {
  :blond  => "For a blond top, go gently. A slow oven sets the middle first."
  :golden => "A fierce oven browns the top first. A slow one sets the middle first."
  :dark   => "For a dark top, be bold. A fierce oven browns the top first."
}

table too_brown(crust: Crust) -> Str {
  :blond           => "It's past blond! Grab the dish and go."
  :golden or :dark => "It's scorching! Grab the dish and go."
}

pub fn spares_left(count: Int) -> Text {
  if count == 0 { return "No spare batter: serve what you pour" }
  count.with_noun("spare batch", "spare batches")
}

pub fn farewell(guest: Guest, stars_tonight: Int) -> Str {
  if not guest.is_last() { return "The next table is further from the kitchen." }
  headline(stars_tonight)
}

table headline(stars_tonight: Int) -> Str {
  0..=17  => "Tomorrow's paper: “A restaurant that has fallen flat.”"
  18..=29 => "Tomorrow's paper: “Ups and downs. Bring a coat.”"
  30..=39 => "Tomorrow's paper: “A kitchen on the rise.”"
  else    => "Tomorrow's paper: “I have eaten a cloud.”"
}
