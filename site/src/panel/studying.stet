// The second player's controls.
import extra/sortable { Sortable }
import ../game { Game }
import ../browser_storage
import ../minerals { alphabetical }
import ../stone { Stone }
import ../study { Study }
import ./double_taps
import ./sending { CopyLink }
import ./swatch { Swatch }

pub view Studying(edit game: Game, study: Study, on.check, on.go_back) {
  live checks = double_taps.order_checks()
  live minerals = @game.stone.episodes.map(episode => episode.mineral)
  live sighted = @game.sighted_vein()

  fn reorder(move: sortable.Move<Int>) {
    var guess = study.guess
    move.apply(edit guess, episode => episode)
    @game.reorder(guess)
  }

  <p role="status">{status(@game.stone, study)}</p>
  <section>
    <h2>"Oldest"</h2>
    <Sortable
      class="order"
      items={study.guess}
      id={episode => episode}
      name={episode => @minerals[episode].label}
      label="Veins, from oldest to youngest"
      on.move={reorder(value)}
    >
      view row(episode) {
        <Swatch mineral={@minerals[episode]}/>
        <span class="name">{@minerals[episode].label}</span>
        if @sighted == episode { <small>"in the loupe"</small> }
      }
    </Sortable>
    <h2>"Youngest"</h2>
  </section>
  <p class="hint">
    "A vein that runs along inside another has split it, so it's younger too. Point at the stone to move the loupe."
  </p>
  <footer>
    <p class="crossing" aria-live="polite">
      if @game.named_ring() is some(ring) { {describe_ring(@game.stone, study, ring)} }
    </p>
    <button class="primary" on.click={if @checks.admit(event, study.guess) { on.check() }}>
      "Check this order"
    </button>
    if browser_storage.is_stone_waiting(@game) {
      <button class="ghost back" on.click={on.go_back()}>"Back to my stone"</button>
    }
    <button class="ghost" on.click={@game.give_up()}>"Give up"</button>
    <button
      class="ghost"
      disabled={study.crossings.is_empty()}
      on.click={@game.visit_next_crossing()}
    >
      "Next crossing"
    </button>
    <CopyLink game={@game}/>
  </footer>
}

fn status(stone: Stone, study: Study) -> Text {
  if study.objection?.cut is some(cut) {
    (older, younger) = (stone.episodes[cut.older].mineral, stone.episodes[cut.younger].mineral)
    return "Not yet. At the red ring the {younger.name} cuts the {older.name}, so it's the younger."
  }

  if study.crossings.is_empty() { return "No crossing can be made out, so any order will do." }
  "A younger vein cuts through an older one. Study the {study.crossings.size.with_noun("ringed crossing", "ringed crossings")}, and drag the veins into order."
}

fn describe_ring(stone: Stone, study: Study, ring: Size) -> Text {
  cut = study.crossings[ring].cut
  (first, second) =
    alphabetical(stone.episodes[cut.older].mineral, stone.episodes[cut.younger].mineral)
  "Crossing {ring + 1} of {study.crossings.size}: {first.name} and {second.name}"
}
