// The page: the beach, the panel beside it, and whatever lies over them.
import browser
import router
import site
import widgets/toasts { ToastList }
import ./beach { Canvas }
import ./finding
import ./game { Game }
import ./keeping
import ./link { veins_in }
import ./panel/double_taps
import ./panel/making { Making }
import ./panel/question { GivingUp, Question }
import ./panel/replaying { Replaying }
import ./panel/scrolling
import ./panel/sending { BrowserCopier, Copier, UncopiedLink }
import ./panel/studying { Studying }

with Copier = BrowserCopier {}

const config = site.Config { wasm: ["site/src/crossings"] }

var is_link_damaged = false

// Until the first stone `is_open`, this is a stand-in that's neither shown nor kept.
var game = Game.new(0)
var is_open = false

task open_first_stone {
  await finding.announce(veins_in(router.fragment()) else keeping.veins_in_kept_study())
  (@game, @is_open) = (keeping.first_game(router.fragment()), true)
  @is_link_damaged = router.fragment() != "" and not @game.is_from_link
}

task keep_stone {
  run while @is_open
  restart on @game.kept(), @game.is_from_link

  keeping.save(@game)
  if not go_to.running { drop_unused_link() }
}

// The address has a link only while that link's stone is on the beach.
fn drop_unused_link() {
  if @game.is_from_link or router.fragment() == "" { return }
  router.replace(Href.on_this_site(router.url.cut('#').0) else "/")
}

// This hears Back and Forward, and a link that's pasted in, even if it's the one that's there.
task follow_address {
  run while @is_open

  loop {
    await Window.wait_for(["popstate"])
    go_to(router.fragment())
  }
}

action go_to(link: Text) {
  restart if running

  if @game.is_from_link and @game.phase is :studying(_) and @game.kept()?.code == link { return }

  waiting_veins = if @game.is_from_link { keeping.veins_in_kept_study() } else { 0 }
  await finding.announce(veins_in(link) else waiting_veins)
  opened = keeping.open_link(link)
  @is_link_damaged = link != "" and opened is none
  if opened is none and not @game.is_from_link { return drop_unused_link() }
  @game = opened else keeping.leave_link()
  sending.put_away()
  double_taps.release_footer()
}

task show_opening_words {
  restart on scrolling.topic(@game)

  scrolling.go_to_top()
}

view Page() {
  <main
    class="dark"
    on.mount={double_taps.guard(element)}
    on.pointerdown={
      @is_link_damaged = false
      double_taps.note_press(event.time_stamp)
    }
    on.keydown={
      @is_link_damaged = false
      if not event.repeat { double_taps.note_press(event.time_stamp) }
    }
  >
    <div class="beach">
      if @is_open { <Canvas game={edit @game}/> }
      <div class="notices" role="alert">
        if beach.has_gpu == false {
          <p class="alert">"This page needs a browser that has WebGPU."</p>
        }
        if finding.is_announced { <p class="alert">"Finding the crossings…"</p> }
        if @is_link_damaged { <p class="alert">"This link is damaged"</p> }
        if keeping.cannot_keep(@game) {
          <p class="alert">"This browser won't save, so the stone can't be kept."</p>
        }
      </div>
    </div>
    <aside id="panel">
      <h1>"Veins That Heal the Rock"</h1>
      match @game.phase {
        _ if not @is_open => {}
        :making | :asking(_) => <Making game={edit @game}/>
        :studying(study) => <Studying game={edit @game} study={study}/>
        :replaying(replay) => <Replaying game={edit @game} replay={replay}/>
      }
    </aside>
    if @game.phase is :asking(_) { <Question game={edit @game}/> }
    if @game.is_giving_up() { <GivingUp game={edit @game}/> }
    <UncopiedLink/>
    <ToastList/>
  </main>
}
