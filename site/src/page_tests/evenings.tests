// The evenings, and the book that keeps their bests.
import test_tabs { BrowserTab, css, open_blank_tab, open_tab, role, wait }
import ../guests { Guest }
import ../helpers { recipe_for }
import ./helpers/visits {
  deliver, evening_sign, figures, let_chef_serve, open_restaurant, pour_a_row, pour_for, read_book,
  tally, thursday_open, wait_for_advice,
}

with test_tabs

fn serve(tab: BrowserTab, guest: Guest, stars: Int) {
  deliver(tab, recipe_for(guest, stars) else panic("no recipe"))
  wait(6s)
  expect tab.texts(css("#task strong")) == ["{stars} of 9 stars"]
}

// Serves the guests from the first on, and moves on from all but the Critic. The recipes are timed
// from a fresh bowl.
fn earn(tab: BrowserTab, each_guest: [Int]) {
  tab.click("Fresh batter")
  for index, stars in each_guest {
    serve(tab, Guest.all[index], stars)
    if index < 4 { tab.click("Next guest") }
  }
}

// ## Opening and choosing an evening

test "a Wednesday of 30 opens Thursday, and a worse retry doesn't take that away" {
  set_time_limit(30m)
  tab = open_restaurant()
  expect tab.texts(css("#evening")) == ["Wednesday"]
  earn(tab, [6, 6, 6, 6])
  expect read_book(tab) == ["—", "shut", "shut", "shut"]
  serve(tab, :critic, 5)
  expect read_book(tab) == ["29 of 45", "shut", "shut", "shut"]
  expect tab.count(css("#credit")) == 0

  tab.click("Another evening")
  expect tab.texts(css("#book small")) == [
    "Every crust golden",
    "Needs 30 stars on Wednesday",
    "Needs 30 stars on Thursday",
    "Needs 30 stars on Friday",
  ]
  tab.press("escape")

  tab.click("Try again")
  serve(tab, :critic, 6)
  expect read_book(tab) == ["30 of 45", "—", "shut", "shut"]
  tab.click("Try again")
  serve(tab, :critic, 2)
  expect tally(tab) == "★ 26 of 45" and read_book(tab) == ["30 of 45", "—", "shut", "shut"]

  tab.click("Another evening")
  tab.click("Begin Thursday")
  expect tab.count(css("dialog")) == 0 and tab.texts(css("#evening strong")) == ["Thursday"]

  tab.reload()
  expect evening_sign(tab) == "Thursday · 2 spare batches"
  expect tab.texts(css("#ticket > *"))
    == ["Table 1 · Madame Odile", "Gruyère", "45 mm, dark, molten"]
  expect read_book(tab) == ["30 of 45", "—", "shut", "shut"]
}

test "the book stops a bake, and choosing an evening asks before it throws the bake away" {
  set_time_limit(15m)
  tab = open_restaurant(saved: thursday_open)
  pour_a_row(tab)
  tab.click("Fresh batter")
  tab.click("Throw it away uses a spare")
  let_chef_serve(tab)
  tab.click("Next guest")
  pour_for(tab, 6s)
  tab.click("Into the oven")
  wait(10s)

  before = figures(tab)
  tab.click("Evenings")
  wait(1m)
  tab.click("Close")
  expect figures(tab) == before

  tab.click("Evenings")
  tab.click("Begin Thursday")
  expect tab.is_visible("Throw this evening away?") and tab.is_focused("Keep it")
  tab.press("escape")
  wait(2s)
  expect not tab.is_visible("Throw this evening away?") and figures(tab) == before
  expect tally(tab) == "★ 9 of 45" and evening_sign(tab) == "Thursday · 1 spare batch"

  tab.click("Begin Thursday")
  tab.click("Throw it away")
  expect tab.count(css("dialog")) == 0
  expect tab.texts(css("#tally, #ticket small")) == ["★ 0 of 45", "Table 1 · Madame Odile"]
  expect evening_sign(tab) == "Thursday · 2 spare batches"
  expect read_book(tab) == ["30 of 45", "—", "shut", "shut"]
}

test "Saturday's orders are drawn again by a reload, and by choosing it" {
  set_time_limit(15m)
  tab = open_restaurant(saved: `{"bests":[30,30,30,null]}`)
  is_by_reload = each(false, true)
  var first_orders = Set<Text>()
  for _ in 0..6 {
    if is_by_reload {
      tab.reload()
    } else {
      tab.click("Evenings")
      tab.click("Begin Saturday")
    }

    expect evening_sign(tab) == "Saturday · 2 spare batches"
    _ = first_orders.add(tab.texts(css("#ticket span"))[0])
  }

  expect first_orders.size >= 3
}

// ## The end of an evening

test "four verdicts look to the next table, and the Critic's gives tomorrow's paper" {
  set_time_limit(30m)
  tab = open_restaurant()
  tab.click("Watch the chef")
  for _ in 0..4 {
    wait_for_advice(tab, "of 9 stars")
    expect tab.texts(role(:status)) == ["9 of 9 stars The next table is further from the kitchen."]
    wait_for_advice(tab, "Fold")
  }

  wait_for_advice(tab, "of 9 stars")
  expect tab.texts(role(:status)) == ["9 of 9 stars Tomorrow's paper: “I have eaten a cloud.”"]
}

// ## Saving the book

test "two tabs share the book, and the later, worse evening doesn't replace the better" {
  set_time_limit(30m)
  first = open_restaurant(saved: `{"bests":[20,null,null,null]}`)
  second = open_restaurant()
  expect read_book(second) == ["20 of 45", "shut", "shut", "shut"]
  second.hide()
  earn(first, [9, 9, 8, 7, 7])
  first.hide()
  second.show()
  wait(1s)
  earn(second, [6, 7, 8, 6, 6])
  first.show()
  expect (tally(first), tally(second)) == ("★ 40 of 45", "★ 33 of 45")
  for tab in [first, second] { expect read_book(tab) == ["40 of 45", "—", "shut", "shut"] }
  for tab in [first, second] {
    tab.reload()
    expect read_book(tab) == ["40 of 45", "—", "shut", "shut"]
  }
}

test "a best that another tab's save wipes out at the same moment is saved again" {
  set_time_limit(6m)
  tab = open_tab("/")
  tab.store(:local, "book", `{"bests":[40,12,null,null]}`)
  tab.store(:local, "book", `{"bests":[33,31,null,null]}`)
  expect read_book(tab) == ["40 of 45", "31 of 45", "—", "shut"]
  tab.reload()
  expect read_book(tab) == ["40 of 45", "31 of 45", "—", "shut"]
  expect tab.texts(css("#evening strong")) == ["Friday"]
}

test "a browser that refuses to save still opens Thursday for that visit, and the page says so" {
  set_time_limit(30m)
  tab = open_restaurant(can_save: false)
  earn(tab, [6, 7, 6, 6, 6])
  expect read_book(tab) == ["31 of 45", "—", "shut", "shut"]
  expect tab.has_text(role(:alert), "The book wasn't saved.") and tab.stored(:local, "book") is none

  tab.set_storage_full(false)
  tab.click("Another evening")
  expect tab.has_text(css("#book"), "The book wasn't saved.")
  tab.click("Begin Thursday")
  expect tab.texts(css("#evening strong")) == ["Thursday"]
  expect tab.count(css(".trouble")) == 0 and tab.stored(:local, "book") is not none
}

test "a saved book that's garbage is reported, and Wednesday begins with an empty one" {
  set_time_limit(6m)
  tab = open_blank_tab()
  tab.store(
    :local,
    "book",
    each(
      "%garbage",
      "",
      "null",
      `{}`,
      `{"bests":[31]}`,
      `{"bests":[46,null,null,null]}`,
      `{"bests":[-1,null,null,null]}`,
      `{"bests":["40",null,null,null]}`,
    ),
  )
  tab.visit("/")
  expect tab.has_text(css(".trouble"), "couldn't be read")
  expect tab.texts(css("#evening")) == ["Wednesday"]
  expect read_book(tab) == ["—", "shut", "shut", "shut"]
}
