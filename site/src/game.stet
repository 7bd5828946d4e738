// A game's state, and what happens as time passes. Its parts, in game/, have all that the players
// can do. It knows nothing of the page.
import random { Rng }
import shading { Vec2 }
import ./aim { Aim, Hand }
import ./code
import ./feed { Feed }
import ./fracture { Blow }
import ./link
import ./loupe { Loupe }
import ./minerals { Mineral }
import ./playback { Ledger, Playback, episode_seconds }
import ./puzzle
import ./recipe { Recipe }
import ./replay { Replay }
import ./sea
import ./seeds
import ./snapshot { Progress, Snapshot }
import ./stone { Stone }
import ./study { Study }

part game/striking, game/easing, game/sea_work, game/replacing
part game/studying, game/replaying, game/reopening

// While it's `asking`, a player has yet to say whether to keep the stone or discard it.
pub type Phase = making | asking(Replacement) | studying(Study) | replaying(Replay)

// The stone `is_players` once a player has struck it, and `was_studied` once a study of it has
// begun. `mineral` will feed the next crack, and is none once they've all been used.
// `has_sea_finished` lasts from when the sea gives a player's stone back until the next blow.
// `rested` is how long the stone has lain still.
pub type Game {
  pub readonly stone: Stone,
  pub readonly is_players: Bool = false,
  pub readonly was_studied: Bool = false,
  pub readonly is_from_link: Bool = false,
  pub readonly phase: Phase = :making,
  pub readonly playback: Playback = Playback.new(),
  pub readonly mineral: Mineral? = :quartz,
  pub readonly feed: Feed = :stream,
  pub readonly aim: Aim? = none,
  pub readonly loupe: Loupe = Loupe.new(),
  pub readonly is_left_to_sea: Bool = false,
  pub readonly has_sea_finished: Bool = false,
  valve: Valve = :out_of_reach,
  rested: F32 = 0,
  rng: Rng,
}
  // No blow can be on its way to a stone that's finished or in question, from a player or from the
  // sea.
  claim @aim is none or (@phase is :making and not @is_left_to_sea)
  claim not (@phase is :studying(_) and @is_left_to_sea)
  // The sea never has a player's stone once it's polished, so it can't take one away.
  claim not (@is_players and @phase is :replaying(_) and @is_left_to_sea)
  // A link's stone is only studied and replayed. Nobody strikes it, and the sea doesn't take it.
  claim if @is_from_link {
    @phase is :studying(_) | :replaying(_) and not @is_left_to_sea
  }
  // A guess is judged by the rings of the very stone that's on the beach.
  claim if @phase is :studying(study) { study.is_of(@stone) }
  // What's played back, and so what the ledger counts, is this stone's history too.
  claim @playback.is_of(@stone)
  claim if @valve == :within_reach { @is_players and @stone.can_be_eased_off() }

pub fn Game.new(seed: Int) -> Game { Game { stone: Stone.new(seed), rng: random.new(seed) } }

// A stone as it's first found: two old veins, and the sea about to add another.
pub fn Game.on_the_beach(seed: Int) -> Game {
  var game = Game.new(seed)
  game.weather(2)
  game.look_at_blow()
  game.is_left_to_sea = true
  game
}

// This is still a player's stone, with every vein that it had before.
spec fn Game.is_still_players(self, before: Stone) -> Bool {
  @is_players
    and identical(@stone.outline, before.outline)
    and @stone.episodes.size >= before.episodes.size
    and every k, episode in before.episodes { identical(@stone.episodes[k], episode) }
}

pub fn Game.step(edit self, seconds: F32) {
  // Time alone never replaces a player's stone, polishes it, or gives it more than six veins.
  claim @is_players == old @is_players
  claim if old @is_players {
    @is_still_players(old @stone)
      and (old @phase is :replaying(_) or identical(@phase, old @phase))
      and @stone.episodes.size <= max(old @stone.episodes.size, 6)
  }

  // No blow lands while the question is open.
  claim if old @phase is :asking(_) { identical(@stone, old @stone) }

  // Time alone never ends a study, or changes it.
  claim if old @phase is :studying(_) { identical(@phase, old @phase) }

  // Nor does it alter a finished stone, though the sea may bring a new one.
  claim old @phase is :making
    or identical(@stone, old @stone)
    or (old @is_left_to_sea and @phase is :making and @stone.episodes.is_empty())

  // The sea's blows can't be eased off, and waiting never gives a second chance.
  claim if @can_ease_off() {
    old @valve == :within_reach and identical(@stone, old @stone)
  }

  @loupe.step(seconds)
  if edit @phase is :replaying(replay) {
    before = @playback.showing?.instant.episode
    replay.step(edit @playback, @stone, seconds)
    if replay.motion == :playing and @playback.showing?.instant.episode != before {
      @look_at_blow()
    }
  } else if not @playback.is_at_end(@stone) {
    @playback.seek(@stone, @playback.position + seconds / episode_seconds)
  }

  @rested = if @is_still() { @rested + seconds } else { 0 }
  if @is_left_to_sea { @let_sea_work() }
}

pub fn Game.ledger(self) -> Ledger {
  claim result.is_total_of(@playback.supplied_veins(@stone))

  @playback.ledger(@stone)
}

// The mouth of a crack is the last place to seal, so it's the best place to watch.
fn Game.look_at_blow(edit self) {
  episode = @playback.showing?.instant.episode else return
  @loupe.look_at(@stone.episodes[episode].blow.at)
}

fn Game.begin_episode(edit self, episode: Int) {
  @playback.seek(@stone, F32(episode) + 0.001)
  @look_at_blow()
}
