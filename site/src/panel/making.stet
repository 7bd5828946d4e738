// The first player's controls.
import ../feed { Feed }
import ../game { Game }
import ../minerals { Mineral, greatest_strength }
import ./ledger { Balance }
import ./narration
import ./sending { CopyLink }
import ./swatch { Swatch }

pub view Making(edit game: Game, on.hand_over) {
  <p role="status">{status(@game)}</p>
  <section aria-labelledby="minerals">
    <h2 id="minerals">"Feed the next crack with"</h2>
    <div class="tray">
      for mineral in Mineral.all {
        <button
          aria-label={mineral.label}
          aria-pressed={@game.mineral == mineral}
          disabled={@game.stone.has(mineral)}
          on.click={@game.choose(mineral)}
        >
          <Swatch mineral={mineral}/>
          <span>{mineral.label}<small>{pips(mineral)}</small></span>
        </button>
      }
    </div>
    <p class="hint">
      "Dots show strength. Later cracks cut through a strong vein, and turn along a weak one."
    </p>
  </section>
  <section>
    <div class="flows">
      <div class="segmented" role="group" aria-label="Flow">
        for feed in Feed.all {
          <button aria-pressed={@game.feed == feed} on.click={@game.set_feed(feed)}>
            {feed.label}
          </button>
        }
      </div>
      <button disabled={not @game.can_ease_off()} on.click={@game.ease_off()}>"Ease off"</button>
    </div>
    <p class="hint">"A faster flow chokes the narrow places, and seals off gaps behind them."</p>
  </section>
  <Balance ledger={@game.ledger()}/>
  <label>
    <input
      type="checkbox"
      role="switch"
      checked={@game.is_left_to_sea}
      disabled={@game.is_too_full_for_sea() and not @game.is_left_to_sea}
      on.change={@game.leave_to_sea(checked)}
    />
    "Let the sea strike it"
  </label>
  <footer>
    <button class="primary" disabled={not @game.can_hand_over()} on.click={on.hand_over()}>
      "Hand it to a friend"
    </button>
    <CopyLink game={@game}/>
    <button class="ghost" on.click={@game.start_over()}>"New stone"</button>
    <button class="ghost" on.click={@game.find_puzzle()}>"Find me a puzzle"</button>
  </footer>
}

fn pips(mineral: Mineral) -> Text {
  "●".repeat(mineral.strength) + "○".repeat(greatest_strength - mineral.strength)
}

fn status(game: Game) -> Text {
  if game.aim?.hand == :keys {
    return "Keep holding, and aim with the arrow keys. Let go to strike, or press Escape not to."
  }

  if game.is_easing_off() { return "The flow eases to a trickle." }
  if game.is_left_to_sea {
    return "The sea is breaking and healing this stone. Tap it to take over, or drag across it to aim a blow."
  }

  if game.has_sea_finished {
    return "The sea has finished. Go on striking the stone, or hand it to a friend."
  }

  if game.stone.episodes.is_empty() {
    return "Tap the stone to strike it, or drag across it to aim. A longer drag hits harder."
  }

  showing = game.playback.showing else return ""
  news = narration.describe(game.stone, showing)
  if showing.instant.stage() != :sealed { return news }
  if game.mineral is none { return "{news} That was the last mineral." }
  if game.stone.episodes.size < 3 { "{news} Now strike across it." } else { news }
}
