// The page: it passes input to the game, and steps it and draws it on each frame.
import browser
import gpu
import graphics
import router
import shading { Vec2, vec2 }
import site
import widgets/toasts { ToastList }
import ./aim { Hand }
import ./draw/camera
import ./draw/lens { Lens }
import ./draw/picture { Picture }
import ./finding
import ./game { Game }
import ./keeping
import ./link { veins_in }
import ./panel/footer
import ./panel/making { Making }
import ./panel/question { GivingUp, Question }
import ./panel/replaying { Replaying }
import ./panel/scrolling
import ./panel/sending { BrowserCopier, Copier, UncopiedLink }
import ./panel/studying { Studying }

with Copier = BrowserCopier {}

const config = site.Config { wasm: ["site/src/crossings"] }

// The picture is costly for each pixel, so a very fine screen gets a slightly coarser one.
const most_pixels = 2_600_000

var screen: HTMLCanvasElement? = none
var has_gpu: Bool? = none
var is_link_damaged = false

// Until the first stone `is_open`, this is a stand-in that's neither shown nor kept.
var game = Game.new(0)
var is_open = false

task open_first_stone {
  await finding.announce(veins_in(router.fragment()) else keeping.veins_in_kept_study())
  (@game, @is_open) = (keeping.first_game(router.fragment()), true)
  @is_link_damaged = router.fragment() != "" and not @game.is_from_link
}

fn place_of(event: PointerEvent) -> Vec2 {
  camera.place_at(event.x, event.y, event.width, event.height)
}

// The stone under the loupe can't be seen, so a press there only moves the loupe off it. With no
// GPU, no loupe is drawn.
fn press_pointer(event: PointerEvent) {
  (hand, at) = (Hand.pointer(event.id), place_of(event))
  glass = Lens.new(@game.loupe, camera.framing_of(event.width, event.height))
  if @has_gpu == true and glass.hides(at) { @game.point(hand, at) } else { @game.press(hand, at) }
}

fn is_hammer(event: KeyEvent) -> Bool { event.key == "Enter" or event.key == " " }

// The arrows stand in for a pointer, and Enter or Space for its button. With Shift their steps are
// fine enough for the thinnest vein.
fn press_key(event: KeyEvent) {
  stride: F32 = if event.shift { 2 } else { 40 }
  at = @game.aim?.to else @game.loupe.goal
  match event.key {
    "ArrowLeft" => @game.point(:keys, at - vec2(stride, 0))
    "ArrowRight" => @game.point(:keys, at + vec2(stride, 0))
    "ArrowUp" => @game.point(:keys, at - vec2(0, stride))
    "ArrowDown" => @game.point(:keys, at + vec2(0, stride))
    "Escape" => @game.cancel_aim(:keys)
    _ if is_hammer(event) => if not event.repeat { @game.press(:keys, @game.loupe.goal) }
    else => return
  }

  event.prevent_default()
}

task keep_stone {
  run while @is_open
  restart on @game.kept(), @game.is_from_link

  keeping.save(@game)
  if not go_to.running { drop_unused_link() }
}

// The address has a link only while that link's stone is on the beach.
fn drop_unused_link() {
  if @game.is_from_link or router.fragment() == "" { return }
  router.replace(Href.on_this_site(router.url.cut('#').0) else "/")
}

// This hears Back and Forward, and a link that's pasted in, even if it's the one that's there.
task follow_address {
  run while @is_open

  loop {
    await Window.wait_for(["popstate"])
    go_to(router.fragment())
  }
}

action go_to(link: Text) {
  restart if running

  if @game.is_from_link and @game.phase is :studying(_) and @game.kept()?.code == link { return }

  waiting_veins = if @game.is_from_link { keeping.veins_in_kept_study() } else { 0 }
  await finding.announce(veins_in(link) else waiting_veins)
  opened = keeping.open_link(link)
  @is_link_damaged = link != "" and opened is none
  if opened is none and not @game.is_from_link { return drop_unused_link() }
  @game = opened else keeping.leave_link()
  sending.put_away()
  footer.release()
}

task show_opening_words {
  restart on scrolling.topic(@game)

  scrolling.go_to_top()
}

// A browser may take its GPU away, as after a long sleep, and then have none for a while.
task find_gpu {
  loop {
    @has_gpu = await gpu.start()
    if @has_gpu == true {
      await gpu.lost()
      @has_gpu = none
    }

    await sleep(2s)
  }
}

task play {
  run while @has_gpu == true and @screen is some(canvas)

  var picture = Picture.new(@game.stone.outline)
  var last_frame = await Window.next_frame()
  loop {
    now = await Window.next_frame()

    // A hidden tab gets no frames, so the gap is limited.
    @game.step(F32(min(now - last_frame, 250.0) / 1000.0))
    last_frame = now
    graphics.resize_to_display(canvas, most_pixels: most_pixels)
    picture.draw(canvas, @game, F32(now / 1000.0))
  }
}

view Page() {
  <main
    class="dark"
    on.mount={footer.guard(element)}
    on.pointerdown={
      @is_link_damaged = false
      footer.note_press(event.time_stamp)
    }
    on.keydown={
      @is_link_damaged = false
      if not event.repeat { footer.note_press(event.time_stamp) }
    }
  >
    <div class="beach">
      if @is_open {
        <canvas
          role="application"
          tabindex="0"
          aria-description="The arrow keys move the loupe, finely with Shift. Enter strikes there, and while it's held the arrows aim."
          aria-label="A dark stone on a beach, with {@game.stone.episodes.size.with_noun("vein", "veins")}"
          on.mount={@screen = element}
          on.keydown={press_key(event)}
          on.keyup={if is_hammer(event) { @game.release(:keys) }}
          on.blur={@game.cancel_aim(:keys)}
          on.pointerdown={if event.button == 0 { press_pointer(event) }}
          on.pointermove={@game.point(:pointer(event.id), place_of(event))}
          on.pointerup={@game.release(:pointer(event.id))}
          on.pointercancel={@game.cancel_aim(:pointer(event.id))}
        ></canvas>
      }
      <div class="notices" role="alert">
        if @has_gpu == false {
          <p class="alert">"This page needs a browser that has WebGPU."</p>
        }
        if finding.is_announced { <p class="alert">"Finding the crossings…"</p> }
        if @is_link_damaged { <p class="alert">"This link is damaged"</p> }
        if keeping.cannot_keep(@game) {
          <p class="alert">"This browser won't save, so the stone can't be kept."</p>
        }
      </div>
    </div>
    <aside id="panel">
      <h1>"Veins That Heal the Rock"</h1>
      match @game.phase {
        _ if not @is_open => {}
        :making | :asking(_) => <Making game={edit @game}/>
        :studying(study) => <Studying game={edit @game} study={study}/>
        :replaying(replay) => <Replaying game={edit @game} replay={replay}/>
      }
    </aside>
    if @game.phase is :asking(_) { <Question game={edit @game}/> }
    if @game.is_giving_up() { <GivingUp game={edit @game}/> }
    <UncopiedLink/>
    <ToastList/>
  </main>
}
