// The page: it passes input to the world, steps it 60 times a second, and draws it on each frame.
import browser
import gpu
import graphics
import shading { vec2 }
import ./book { Book }
import ./book_view { BookDialog, LeavingQuestion }
import ./hand { Pointer }
import ./order { Order }
import ./panel { FreshBatterQuestion, Panel, Signs, TopBar }
import ./scene
import ./shelf
import ./souffle { Souffle }
import ./sound
import ./world { Arrows, World }

// Time only reaches the batter through the frame loop, so no button can give it an extra tick. A
// new batch only comes with a new order.
claim never uses Souffle.tick except [Order.step]
claim never uses Order.step except [World.step]
claim never uses World.step except [play]
claim never uses Souffle.new except [World.new, World.take_order]
claim never uses World.take_order except [World.next_guest, World.start_again, World.begin_evening]
claim never uses World.begin_evening except [World.choose, World.answer]

// Fresh batter can't go around its question. Try again is one of the panel's Buttons.
claim never uses World.start_again except [World.ask_for_fresh_batter, World.answer, panel.Buttons]

// Only the player tips batter back.
claim never uses Souffle.tip_back except [Order.tip_back]
claim never uses Order.tip_back except [World.command]
claim never uses World.command except [panel.Buttons]

// Stars only get into the book from a step of the world, or from what's been saved.
claim never uses Book.enter except [World.step, Book.merge]
claim never uses World.merge_book except [share_book]
claim never uses shelf.save except [share_book]

const step_seconds = F64(order.step_seconds)

var world = World(book: shelf.saved, luck: Random.below(1 << 32))
var screen: HTMLCanvasElement? = none
var has_gpu: Bool? = none
var held_keys = Set<Text>()

// A browser may take its GPU away, as after a long sleep. The world keeps nothing there, so it just
// waits.
task find_gpu {
  loop {
    @has_gpu = await gpu.start()
    if @has_gpu == true {
      await gpu.lost()
      @has_gpu = none
    }

    await sleep(2s)
  }
}

task play {
  run while @has_gpu == true and @screen is some(canvas)

  var last_frame = await Window.next_frame(), unspent = step_seconds / 4.0
  loop {
    now = await Window.next_frame()

    // Steps are all the same length. A hidden tab gets no frames, so the gap is limited.
    unspent = min(unspent + (now - last_frame) / 1000.0, 0.26)
    last_frame = now
    graphics.resize_to_display(canvas)
    @world.camera.aspect = F32(max(canvas.width, 1)) / F32(max(canvas.height, 1))
    steer()
    while unspent >= step_seconds {
      @world.step()
      unspent -= step_seconds
    }

    for cue in @world.take_cues() { sound.play(cue) }
    scene.draw(@world, canvas)
  }
}

// If two tabs save at the same moment, the one whose best was lost hears of it and saves again. A
// save that failed is tried again when the next evening is finished.
task share_book {
  restart on @world.book, @world.own_total(), shelf.saved

  @world.merge_book(shelf.saved)
  shelf.save(@world.book)
}

// A key that's let go in another window is never reported.
task release_keys {
  loop {
    await Window.wait_for(["blur"])
    @held_keys.clear()
  }
}

fn key_axis(less: Str, more: Str) -> Int {
  if @held_keys.has(more) == @held_keys.has(less) {
    0
  } else if @held_keys.has(more) {
    1
  } else {
    -1
  }
}

fn steer() {
  @world.steer(Arrows {
    right: key_axis("ArrowLeft", "ArrowRight"),
    up: key_axis("ArrowDown", "ArrowUp"),
  })
}

fn press_key(key: Str) {
  sound.wake()
  _ = @held_keys.add(key)

  // An arrow key takes over from the chef even if it's let go before the next frame.
  steer()
}

fn pointer_of(event: PointerEvent) -> Pointer {
  at = vec2(F32(event.x / max(event.width, 1.0)), F32(event.y / max(event.height, 1.0)))
  Pointer { id: event.id, at }
}

view Page() {
  <main
    class="dark"
    on.pointerup={sound.wake()}
    on.keydown={press_key(event.key)}
    on.keyup={_ = @held_keys.swap_remove(event.key)}
  >
    <TopBar world={edit @world}/>
    <canvas
      role="img"
      aria-label="A restaurant seen from the side, with a soufflé in cross-section"
      on.mount={@screen = element}
      on.pointerdown={if event.button == 0 { @world.press(pointer_of(event)) }}
      on.pointermove={@world.drag(pointer_of(event))}
      on.pointerup={@world.release(event.id)}
      on.pointercancel={@world.release(event.id)}
    ></canvas>
    <Signs world={@world}/>
    if @has_gpu == false {
      <p class="alert danger" role="alert">"This page needs WebGPU."</p>
    }
    <Panel world={edit @world}/>
    if @world.pause is some(:fresh_batter) { <FreshBatterQuestion world={edit @world}/> }
    if @world.pause is some(:book | :leaving(_)) { <BookDialog world={edit @world}/> }
    if @world.pause is some(:leaving(chosen)) {
      <LeavingQuestion world={edit @world} chosen={chosen}/>
    }
  </main>
}
