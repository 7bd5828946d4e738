// The controls for the polished slab's history.
import icons { Icon }
import ../game { Game }
import ../browser_storage
import ../replay { Outcome, Replay }
import ./double_taps
import ./ledger { Balance }
import ./narration
import ./sending { CopyLink }
import ./swatch { Swatch }

pub view Replaying(edit game: Game, replay: Replay, on.go_back) {
  live current = @game.playback.showing?.instant.episode
  live is_paused = replay.motion == :paused
  live is_too_soon = double_taps.is_too_soon_to_replace(replay)

  <p role="status">{verdict(replay.outcome)}</p>
  <section>
    <h2>"What really happened"</h2>
    <ol class="history">
      for k, episode in @game.stone.episodes key k {
        <li>
          <button
            class="ghost"
            class.future={k > (@current else -1)}
            aria-current={@current == k}
            on.click={@game.replay_episode(k)}
          >
            <Swatch mineral={episode.mineral}/>
            "{k + 1}. {episode.mineral.label}"
          </button>
        </li>
      }
    </ol>
    <div class="transport">
      <button
        class="icon"
        aria-label={if @is_paused { "Play" } else { "Pause" }}
        on.click={@game.play_or_pause()}
      >
        <Icon name={if @is_paused { icons.play } else { icons.pause }}/>
      </button>
      <input
        type="range"
        aria-label="Time"
        min="0"
        max={@game.stone.episodes.size * 100}
        value={(@game.playback.position * 100).round().to_int_clamped()}
        on.input={@game.scrub(F32(value) / 100)}
      />
    </div>
    <p class="hint caption">{caption(@game, replay)}</p>
  </section>
  <Balance ledger={@game.ledger()}/>

  <footer>
    if browser_storage.is_stone_waiting(@game) {
      <button class="primary" on.click={on.go_back()}>"Back to my stone"</button>
    } else {
      <button class="primary" disabled={@is_too_soon} on.click={@game.start_over()}>
        "New stone"
      </button>
      <button class="ghost" disabled={@is_too_soon} on.click={@game.find_puzzle()}>
        "Find me a puzzle"
      </button>
    }
    <CopyLink game={@game}/>
  </footer>
}

fn verdict(outcome: Outcome) -> Text {
  :solved(checks, answers, is_history) =
    outcome else return "The polished slab tells its own story."
  praise = if checks == 1 { "Right, at the first try!" } else { "Right, after {checks} tries!" }
  if answers == 1 { return "{praise} No other order fits the crossings." }

  which = if is_history {
    "Yours is the one that happened."
  } else {
    "Yours is one of them, though another is what happened."
  }

  "{praise} {answers.with_commas()} orders fit the crossings. {which}"
}

expect verdict(:solved(checks: 3, answers: 2, is_history: false))
  == "Right, after 3 tries! 2 orders fit the crossings. Yours is one of them, though another is what happened."

fn caption(game: Game, replay: Replay) -> Text {
  if replay.motion == :polishing { return "Polishing…" }
  if replay.motion == :rewinding { return "Winding back…" }
  showing = game.playback.showing else return "The stone is whole."
  narration.describe(game.stone, showing)
}
