// The words, buttons and gauges around the picture.
import icons { Icon }
import widgets/dialog
import ./advice
import ./bowl
import ./grid
import ./guests { Aim, Guest, Mark, Verdict }
import ./measures { Measures, measure, water_shares }
import ./order { Order, coolest_oven, hottest_oven, plenty_of_rows }
import ./shelf
import ./sound
import ./world { World }

pub view TopBar(edit world: World) {
  <header>
    <h1>"Get the Soufflé There"</h1>
    <p id="tally">"★ {@world.stars_tonight()} of {9 * Guest.all.size}"</p>
    <button class="ghost small" aria-label="Evenings" on.click={@world.open_book()}>
      <Icon name={icons.book_open}/><span class="wide-only">"Evenings"</span>
    </button>
    <button
      class="ghost small"
      aria-label="Show heat"
      aria-pressed={@world.shows_heat}
      on.click={@world.shows_heat = not @world.shows_heat}
    >
      <Icon name={icons.thermometer}/><span class="wide-only">"Show heat"</span>
    </button>
    <button
      class="ghost small"
      aria-label="Watch the chef"
      aria-pressed={@world.is_chef_cooking}
      on.click={@world.toggle_chef()}
    >
      <Icon name={icons.chef_hat}/><span class="wide-only">"Watch the chef"</span>
    </button>
    <button class="ghost small" aria-label="Fresh batter" on.click={@world.ask_for_fresh_batter()}>
      <Icon name={icons.rotate_ccw}/><span class="wide-only">"Fresh batter"</span>
    </button>
    <button
      class="ghost small"
      aria-label="Sound"
      aria-pressed={sound.is_on}
      on.click={sound.toggle()}
    >
      <Icon name={if sound.is_on { icons.volume_2 } else { icons.volume_x }}/>
    </button>
  </header>
}

// These lie over the top of the picture.
pub view Signs(world: World) {
  <div id="signs">
    <p id="evening">
      <strong>{world.evening.night.label}</strong>
      if world.evening.spares is some(left) { " · {advice.spares_left(left)}" }
    </p>
    if shelf.trouble is some(words) { <p class="trouble" role="alert">{words}</p> }
    if not world.order.trolley_warnings().is_empty() {
      is_clear = world.order.tray.clears_trolleys()
      <p id="trolley" class.clear={is_clear} role="alert">
        <Icon name={icons.concierge_bell}/>
        if is_clear { "Trolley! Keep it high" } else { "Trolley! Lift the dish" }
      </p>
    }
  </div>
}

pub view FreshBatterQuestion(edit world: World) {
  <dialog.AlertDialog aria-labelledby="question" on.close={@world.answer(:keep)}>
    if @world.evening.can_retry() {
      <h2 id="question">"Throw this batter away?"</h2>
      <p>"You'd start this order again, and lose any stars that it has earned."</p>
    } else {
      <h2 id="question">"No spare batter"</h2>
      <p>"Tonight's spare batches are gone, so what you've poured has to be served."</p>
    }
    <div class="row">
      <button autofocus class="primary" on.click={@world.answer(:keep)}>"Keep it"</button>
      <RetryButton
        label="Throw it away"
        spares={@world.evening.spares}
        on.click={@world.answer(:throw_away)}
      />
    </div>
  </dialog.AlertDialog>
}

// A button that takes a spare batch. It says so, or that there's none to take.
view RetryButton(label: Str, spares: Int?, ...button) {
  <button class="retry" disabled={spares == 0} ...>
    {label}
    if spares is some(left) {
      " "
      <small>
        if left > 0 { "uses a spare" } else { "no spares left" }
      </small>
    }
  </button>
}

// A double click takes up to half a second, and a slow frame can put the game's clock a quarter of
// a second ahead.
const double_click_time: F32 = 0.75

pub view Panel(edit world: World) {
  live found = measure(@world.order.souffle)
  live guest = @world.order.guest
  live wish = @world.order.wish

  // Stet drops the rest of a double click, but the browser would still move the slider or the
  // focus.
  live is_just_in = @world.order.stage == :baking and @world.order.stage_time() < double_click_time

  <footer class.just-in={@is_just_in} on.mousedown={if @is_just_in { event.prevent_default() }}>
    <div id="ticket">
      <small>"Table {Int(@guest) + 1} · {@guest.label}"</small>
      <strong>{@guest.flavor.label}</strong>
      <span>"{@wish.rise} mm, {@wish.crust.label}, {@wish.middle.label}"</span>
    </div>
    <section id="task">
      if @world.order.spoken_verdict() is some(verdict) {
        <p role="status">
          <strong>"{verdict.stars()} of 9 stars"</strong>" "
          {advice.farewell(@guest, @world.stars_tonight())}
        </p>
      } else {
        <p role="status">
          <strong>{advice.title(@world.order.stage)}</strong>" "{advice.hint(@world.order, @found)}
        </p>
      }
      <Buttons world={edit @world}/>
    </section>
    if @world.order.spoken_verdict() is some(verdict) {
      <Review verdict={verdict} is_chefs={@world.is_chefs_dish}/>
    } else {
      <Gauges order={@world.order} found={@found}/>
    }
  </footer>
}

view Buttons(edit world: World) {
  <div class="row">
    match @world.order.stage {
      :folding => {
        <button on.click={@world.command(:fold)}>"Fold once"</button>
        <button class="primary" on.click={@world.command(:fill)}>"Fill the dish"</button>
      }
      :filling => {
        <button
          autofocus
          aria-pressed={@world.order.keeps_pouring}
          on.click={@world.command(:pour)}
        >
          "Pour"
        </button>
        <button class="small" on.click={@world.command(:tip_back)}>"Back in the bowl"</button>
        <button
          class="primary"
          disabled={not @world.order.can_bake()}
          on.click={@world.command(:bake)}
        >
          "Into the oven"
        </button>
      }
      :baking => {
        <input
          type="range"
          aria-label="Oven heat"
          min={coolest_oven}
          max={hottest_oven}
          value={@world.order.oven}
          on.input={@world.command(:heat(value))}
        />
        <output>"{@world.order.oven} °C"</output>
        <button autofocus class="primary" on.click={@world.command(:take_out)}>
          "Take it out"
        </button>
      }
      :carrying => if @world.order.can_bake() {
        <button on.click={@world.command(:bake)}>"Into the oven"</button>
      } else if @world.order.can_put_down() {
        <button autofocus on.click={@world.command(:put_down)}>"Put it down"</button>
      }
      :tasting => if @world.order.spoken_verdict() is not none {
        <RetryButton
          label="Try again"
          spares={@world.evening.spares}
          on.click={@world.start_again()}
        />
        if @world.order.guest.is_last() {
          <button autofocus class="primary" on.click={@world.open_book()}>"Another evening"</button>
        } else {
          <button autofocus class="primary" on.click={@world.next_guest()}>"Next guest"</button>
        }
      }
    }
  </div>
}

view Gauges(order: Order, found: Measures) {
  <div id="gauges">
    match order.stage {
      :folding => {
        air = (order.bowl.air * 100 / bowl.most_air).to_int_clamped()
        evenness = (order.bowl.evenness() * 100).to_int_clamped()
        <Gauge label="Air" reading="{air}%" value={air} aim={Aim { from: bowl.light_percent }}/>
        <Gauge
          label="Evenness"
          reading="{evenness}%"
          value={evenness}
          aim={Aim { from: bowl.even_percent }}
        />
      }
      :filling => {
        poured = percent_full(order.souffle.rows())
        plenty = percent_full(plenty_of_rows)
        <Gauge label="Poured" reading="{poured}%" value={poured} aim={Aim { from: plenty }}/>
      }
      else => {
        set_aim = if order.stage == :baking {
          guests.aim_around(100 - order.soft_at_oven(), 4)
        } else {
          order.wish.set_aim()
        }
        <Gauge
          label="Height"
          reading="{found.rise} mm"
          value={found.rise}
          aim={order.wish.height_aim()}
          most={70}
        />
        <Gauge
          label="Crust"
          reading="{found.crust}%"
          value={found.crust}
          aim={order.wish.crust_aim()}
          most={200}
        />
        <Gauge label="Set" reading="{100 - found.soft}%" value={100 - found.soft} aim={set_aim}/>
        water = water_shares(order.souffle)
        <small id="water">
          "Center {found.core} °C · Water {share(water.liquid)} liquid, {share(water.steam)} steam, {share(water.escaped)} escaped"
        </small>
      }
    }
  </div>
}

fn percent_full(rows: Int) -> Int { rows * 100 / grid.most_rows }

fn share(thousandths: Int) -> Text { "{thousandths / 10}.{thousandths % 10}%" }

// A needle on a scale, where the part to aim for is marked.
view Gauge(label: Str, reading: Str, value: Int, aim: Aim, most: Int = 100) {
  <div class="gauge" class.good={aim.has(value)}>
    <span>{label}</span>
    <div class="scale">
      <div
        class="aim"
        style.left="{aim.from * 100 / most}%"
        style.width="{((aim.to else most) - aim.from) * 100 / most}%"
      ></div>
      <div class="needle" style.left="{value.clamp(0, most) * 100 / most}%"></div>
    </div>
    <b>{reading}</b>
  </div>
}

view Review(verdict: Verdict, is_chefs: Bool) {
  <ul id="review">
    <Remark subject="Height, {verdict.found.rise} mm" mark={verdict.height}/>
    <Remark subject="Crust, {verdict.found.crust}%" mark={verdict.crust}/>
    <Remark subject="Middle, {100 - verdict.found.soft}% set" mark={verdict.middle}/>
    if is_chefs {
      <li id="credit">"The chef's dish: its stars don't go in the book."</li>
    }
  </ul>
}

view Remark(subject: Str, mark: Mark) {
  <li>
    <span class="stars" role="img" aria-label="{mark.stars} of 3 stars">
      {"★".repeat(mark.stars) + "☆".repeat(3 - mark.stars)}
    </span>
    <q>{mark.remark}</q>
    <small>{subject}</small>
  </li>
}
