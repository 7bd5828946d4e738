// The page: the beach, the panel beside it, and whatever lies over them. Its state is in
// screens.stet.
import browser
import router
import site
import widgets/toasts { ToastList }
import ./beach { Canvas }
import ./finding
import ./game { Game }
import ./browser_storage
import ./link { veins_in }
import ./panel/double_taps
import ./panel/making { Making }
import ./panel/question { GivingUp, Question }
import ./panel/replaying { Replaying }
import ./panel/scrolling
import ./panel/sending { BrowserCopier, Copier, UncopiedLink }
import ./panel/studying { Studying }
import ./seeds

part screens

with Copier = BrowserCopier {}

const config = site.Config { wasm: ["site/src/crossings"] }

view Page() {
  <main
    class="dark"
    class.studying={@game.phase is :studying(_)}
    class.refused={@game.phase is :studying(study) and study.objection is not none}
    class.polished={@game.phase is :replaying(_)}
    on.mount={double_taps.guard(element)}
    on.pointerdown={
      @is_link_damaged = false
      double_taps.note_press(event.time_stamp)
    }
    on.keydown={
      @is_link_damaged = false
      if not event.repeat { double_taps.note_press(event.time_stamp) }
    }
  >
    <div class="beach">
      if @is_open { <Canvas game={edit @game}/> }
      <div class="notices" role="alert">
        if beach.has_gpu == false {
          <p class="alert">"This page needs a browser that has WebGPU."</p>
        }
        if finding.is_announced { <p class="alert">"Finding the crossings…"</p> }
        if @is_link_damaged { <p class="alert">"This link is damaged"</p> }
        if browser_storage.cannot_keep(@game) {
          <p class="alert">"This browser won't save, so the stone can't be kept."</p>
        }
      </div>
    </div>
    <aside id="panel">
      <h1>"Veins That Heal the Rock"</h1>
      match @game.phase {
        _ if not @is_open => {}
        :making | :asking(_) => <Making
          game={edit @game}
          on.hand_over={change_by_button(:hand_over)}
        />
        :studying(study) => <Studying
          game={edit @game}
          study={study}
          on.check={check_order()}
          on.go_back={change_by_button(:back_to_my_stone)}
        />
        :replaying(replay) => <Replaying
          game={edit @game}
          replay={replay}
          on.go_back={change_by_button(:back_to_my_stone)}
        />
      }
    </aside>
    if @game.phase is :asking(_) { <Question game={edit @game}/> }
    if @game.is_giving_up() { <GivingUp game={edit @game}/> }
    <UncopiedLink/>
    <ToastList/>
  </main>
}
