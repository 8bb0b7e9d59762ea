import ./guests { Wish }
import ./order { Controls }

fn in_oven(crust: Crust) -> Order {
  var order = Order(:odile, Wish { crust, middle: :creamy, rise: 40 }, 190, 1)
  order.start_filling()
  order.set_pouring(true)
  while not order.can_bake() { _ = order.step(Controls {}) }
  order.bake()
  order
}

test "the hints only warn of a top that's browner than was ordered" {
  (crust, last, advice, warning) = each(
    (Crust.blond, 77, "For a blond top", "It's past blond!"),
    (Crust.golden, 135, "A fierce oven", "It's scorching!"),
    (Crust.dark, 187, "For a dark top", "It's scorching!"),
  )
  order = in_oven(crust)
  for reading in 0..=300 {
    said = hint(order, Measures { rise: 40, crust: reading })
    expect said.starts_with(if reading <= last { advice } else { warning })
  }
}

test "only the Critic's verdict gives tomorrow's paper, which goes by the evening's stars" {
  (fewest, most, paper) = each(
    (0, 17, "A restaurant that has fallen flat."),
    (18, 29, "Ups and downs. Bring a coat."),
    (30, 39, "A kitchen on the rise."),
    (40, 45, "I have eaten a cloud."),
  )
  for stars in fewest..=most {
    expect farewell(:critic, stars) == "Tomorrow's paper: “{paper}”"
    for guest in [Guest.odile, :colonel, :margot, :professor] {
      expect farewell(guest, stars) == "The next table is further from the kitchen."
    }
  }
}
