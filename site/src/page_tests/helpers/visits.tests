// How the page's tests open the restaurant, read the panel and cook.
import test_tabs { BrowserTab, becomes_true, css, open_blank_tab, role, wait }
import ../../helpers { Recipe }
import ../../night { Night }

// ## Opening the page

pub const thursday_open = `{"bests":[30,null,null,null]}`
pub const friday_open = `{"bests":[30,30,null,null]}`

// The software GPU is slow, so the page gets few frames, and only draws when a test looks.
pub fn open_restaurant(saved: Str? = none, can_save: Bool = true) -> BrowserTab {
  tab = open_blank_tab()
  if saved is not none { tab.store(:local, "book", saved) }
  tab.set_storage_full(not can_save)
  tab.add_gpu()
  tab.resize(640, 500)
  tab.set_gpu_drawing(false)
  tab.set_frame_rate(4)
  tab.visit("/")
  wait(500ms)
  tab
}

// ## Reading it

pub fn readings(tab: BrowserTab) -> List<Text> { tab.texts(css(".gauge b")) }

// The second gauge is Evenness at the bowl, and Crust from the oven on.
pub fn second_reading(tab: BrowserTab) -> Int {
  readings(tab)[1].strip_suffix("%")?.to_int() else panic("no reading")
}

pub fn heat_reading(tab: BrowserTab) -> Int {
  tab.value("Oven heat").to_int() else panic("no heat")
}

pub fn figures(tab: BrowserTab) -> List<Text> { tab.texts(css(".gauge b, #water")) }

pub fn stage_title(tab: BrowserTab) -> Text { tab.texts(css("#task strong"))[0] }

pub fn tally(tab: BrowserTab) -> Text { tab.texts(css("#tally"))[0] }

pub fn evening_sign(tab: BrowserTab) -> Text { tab.texts(css("#evening"))[0] }

// Each evening's best, or else that it's shut.
pub fn read_book(tab: BrowserTab) -> List<Text> {
  tab.click("Evenings")
  bests = tab.texts(css("#book .stars"))
  read: List<Text> = List.filled_by(4, k => {
    if tab.is_disabled("Begin {Night.all[k].label}") { "shut" } else { copy bests[k] }
  })

  tab.click("Close")
  read
}

// ## Letting time pass

pub fn skip(tab: BrowserTab, time: Duration) {
  tab.set_gpu_drawing(false)
  wait(time)
}

pub fn wait_for_advice(tab: BrowserTab, words: Str) {
  tab.set_gpu_drawing(false)
  expect becomes_true(90s, () => tab.has_text(role(:status), words))
}

pub fn hold_key(tab: BrowserTab, key: Str, time: Duration) {
  tab.key_down(key)
  skip(tab, time)
  tab.key_up(key)
  wait(2s)
}

// ## Cooking

pub fn fold(tab: BrowserTab, times: Int) {
  for _ in 0..times {
    tab.click("Fold once")
    wait(1s)
  }
}

// Both ways of pouring begin at the bowl, and leave Pour switched on.
pub fn pour_for(tab: BrowserTab, time: Duration) {
  tab.click("Fill the dish")
  tab.click("Pour")
  wait(time)
}

pub fn pour_until(tab: BrowserTab, poured: Str) {
  tab.click("Fill the dish")
  expect readings(tab) == ["0%"]
  tab.click("Pour")
  expect becomes_true(6s, () => readings(tab) == [poured])
}

pub fn pour_a_row(tab: BrowserTab) {
  pour_until(tab, "7%")
  tab.click("Pour")
}

// Leaves eight folds' batter in a full dish, in a window of this size.
pub fn open_with_full_dish(width: Int, height: Int) -> BrowserTab {
  tab = open_restaurant()
  fold(tab, 8)
  pour_until(tab, "100%")
  tab.resize(width, height)
  wait(2s)
  tab
}

// Leaves the chef standing at the oven with a half-baked soufflé.
pub fn pick_up_early(tab: BrowserTab) {
  pour_for(tab, 4s)
  tab.click("Into the oven")
  wait(7750ms)
  tab.click("Take it out")
  wait(2s)
}

// Cooks from a fresh bowl, and stops as the dish reaches the table.
pub fn deliver(tab: BrowserTab, recipe: Recipe) {
  fold(tab, recipe.folds)
  pour_for(tab, 1s * recipe.pour)
  tab.click("Into the oven")
  tab.type("Oven heat", "{recipe.oven}")
  wait(1s * recipe.bake)
  tab.click("Take it out")
  wait(1s * recipe.pause)
  tab.key_down("right")
  wait_for_advice(tab, "The spoon")
  tab.key_up("right")
}

pub fn let_chef_serve(tab: BrowserTab) {
  tab.click("Watch the chef")
  wait_for_advice(tab, "of 9 stars")
  tab.click("Watch the chef")
}

pub fn double_click_at(tab: BrowserTab, label: Str, x: F64) {
  tab.point_at(label, x, 15)
  tab.double_click(label)
}
