// A twin is a world that a test plays in step with the page. It knows what the page doesn't print,
// such as where the dish and the camera are, and what's in each cell.
import json
import test_tabs { BrowserTab, css, wait }
import ../../book { Book }
import ../../world { Arrows, Command, World }
import ./shots { Shot }
import ./visits { open_restaurant, readings }

pub data Twin { tab: BrowserTab, world: World }

// Opens the page, and catches up with the half second that it has then had.
pub fn open_twin(saved: Str? = none) -> Twin {
  tab = open_restaurant(saved: saved)
  var world = World(book: if saved is some(text) { json.decode<Book>(text) } else { Book() })
  for _ in 0..30 { world.step() }
  Twin { tab, world }
}

pub fn Twin.resize(edit self, width: Int, height: Int) {
  @tab.resize(width, height)
  canvas = @tab.bounding_box(css("canvas"))
  @world.camera.aspect = F32(canvas.width / canvas.height)
}

// The page draws four frames a second, so the time has to be a whole number of those.
pub fn Twin.play(edit self, time: Duration) {
  require time.ms() % 250 == 0

  wait(time)
  for _ in 0..time.ms() * 60 / 1000 { @world.step() }
}

pub fn Twin.play_until(edit self, is_done: fn(World) -> Bool) {
  while not is_done(@world) { @play(250ms) }
}

pub fn Twin.click(edit self, label: Str, command: Command) {
  @tab.click(label)
  @world.command(command)
}

pub fn Twin.watch_the_chef(edit self) {
  @tab.click("Watch the chef")
  @world.toggle_chef()
}

// `arrows` is where all the keys that are then held point.
pub fn Twin.key_down(edit self, key: Str, arrows: Arrows) {
  @tab.key_down(key)
  @world.steer(arrows)
}

// Pours unfolded batter for a time, and puts it in the oven.
pub fn Twin.pour_and_bake(edit self, pouring: Duration) {
  @click("Fill the dish", :fill)
  @click("Pour", :pour)
  @play(pouring)
  @click("Into the oven", :bake)
}

// Draws one more frame, whose places are measured from under the middle of the dish.
pub fn Twin.look_at_dish(edit self) -> Shot {
  @tab.set_gpu_drawing(true)
  @play(250ms)
  center = @world.camera.center - @world.order.tray.at
  Shot { tab: @tab, x: F64(center.x), y: F64(center.y), height: F64(@world.camera.size().y) }
}

pub data Percentages { steam: F64, escaped: F64, set: Int }

// Checks the page's figures against the twin's cells, and returns them. The batch has 336 cells
// with 10,000 of water each, so one percent is 33,600.
pub fn Twin.read_figures(self) -> Percentages {
  cells = @world.order.souffle.cells
  steam = F64(cells.sum(c => c.steam)) / 33_600
  escaped = F64(cells.sum(c => c.escaped)) / 33_600
  (wet, gone) = (((100 - steam - escaped) * 10).round(), (escaped * 10).round())
  shown = [wet, 1000 - wet - gone, gone].map(tenths => (tenths / 10).to_fixed(1))
  expect @tab.texts(css("#water"))[0].cut_text(" · ").1
    == "Water {shown[0]}% liquid, {shown[1]}% steam, {shown[2]}% escaped"

  most = if cells.all(c => c.is_set) { 100 } else { 99 }
  set = min((cells.count(c => c.is_set) * 100).ceil_div(cells.size), most)
  expect readings(@tab)[2] == "{set}%"
  Percentages { steam, escaped, set }
}
