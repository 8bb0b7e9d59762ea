// How warmth moves between the air, the dish and the cells.
import ./cell { Cell }
import ./grid { columns, is_on_top, rim_height }

// These are the thousandths of a difference in temperature that cross in a tick.
const through_batter = 32
const through_china = 7
const through_surface = 10

// The air around the dish. `breeze` is how quickly it carries heat, where the oven's fan is 100.
pub data Climate { temperature: Int, breeze: Int }

pub const still_room = Climate { temperature: cell.room_temperature, breeze: 75 }

pub fn oven_at(degrees: Int) -> Climate {
  Climate { temperature: degrees * cell.degree, breeze: 100 }
}

// How much warmer each cell gets in one tick.
pub fn warmth_for(cells: [Cell], climate: Climate) -> List<Int> {
  var warmth = List.filled(cells.size, 0), levels = [0; columns]
  for index, here in cells {
    levels[index % columns] += here.height()
    contact = exposure(index, cells.size, levels[index % columns] > rim_height)
    warmth[index] += (climate.temperature - here.temperature) * contact * climate.breeze / 100_000
    if index % columns > 0 { conduct(edit warmth, cells, index, index - 1) }
    if index >= columns { conduct(edit warmth, cells, index, index - columns) }
  }

  warmth
}

fn conduct(edit warmth: [Int], cells: [Cell], from: Size, to: Size) {
  flow = (cells[from].temperature - cells[to].temperature) * through_batter / 1000
  warmth[from] -= flow
  warmth[to] += flow
}

fn exposure(index: Size, count: Size, is_above_rim: Bool) -> Int {
  column = index % columns
  var contact = 0
  if is_on_top(index, count) { contact += through_surface }
  if index < columns { contact += through_china }
  if column == 0 or column == columns - 1 {
    contact = max(contact, if is_above_rim { through_china + 1 } else { through_china })
  }

  contact
}
