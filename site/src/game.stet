// All that the players can do, and what happens as time passes. It knows nothing of the page.
import random { Rng }
import shading { Vec2 }
import ./aim { Aim, Hand }
import ./code
import ./feed { Feed }
import ./fracture { Blow }
import ./snapshot { Snapshot, Progress }
import ./link
import ./loupe { Loupe }
import ./minerals { Mineral }
import ./playback { Ledger, Playback, episode_seconds }
import ./puzzle
import ./recipe { Recipe }
import ./replay { Replay }
import ./sea
import ./seeds
import ./stone { Stone }
import ./study { Study }

const tap_force: F32 = 0.75

// How many veins the sea gives a stone, and how long it rests between blows and between stones.
const sea_episodes = 6
const rest_seconds: F32 = 1
const admiring_seconds: F32 = 7

// What a player may want in place of the stone that's on the beach.
pub type Replacement = bare_stone | puzzle

// While it's `asking`, a player has yet to say whether to keep the stone or discard it.
pub type Phase = making | asking(Replacement) | studying(Study) | replaying(Replay)

// A player's blow with a stream or a flood leaves the newest crack's flow `within_reach`.
type Valve = out_of_reach | within_reach | eased_off

// The stone `is_players` once a player has struck it, and `was_studied` once a study of it has
// begun. `mineral` will feed the next crack, and is none once they've all been used.
// `has_sea_finished` lasts from when the sea gives a player's stone back until the next blow.
// `rested` is how long the stone has lain still.
pub type Game {
  pub readonly stone: Stone,
  pub readonly is_players: Bool = false,
  pub readonly was_studied: Bool = false,
  pub readonly is_from_link: Bool = false,
  pub readonly phase: Phase = :making,
  pub readonly playback: Playback = Playback.new(),
  pub readonly mineral: Mineral? = :quartz,
  pub readonly feed: Feed = :stream,
  pub readonly aim: Aim? = none,
  pub readonly loupe: Loupe = Loupe.new(),
  pub readonly is_left_to_sea: Bool = false,
  pub readonly has_sea_finished: Bool = false,
  valve: Valve = :out_of_reach,
  rested: F32 = 0,
  rng: Rng,
}
  // No blow can be on its way to a stone that's finished or in question, from a player or from the
  // sea.
  claim @aim is none or (@phase is :making and not @is_left_to_sea)
  claim not (@phase is :studying(_) and @is_left_to_sea)
  // The sea never has a player's stone once it's polished, so it can't take one away.
  claim not (@is_players and @phase is :replaying(_) and @is_left_to_sea)
  // A link's stone is only studied and replayed. Nobody strikes it, and the sea doesn't take it.
  claim if @is_from_link {
    @phase is :studying(_) | :replaying(_) and not @is_left_to_sea
  }
  // A guess is judged by the rings of the very stone that's on the beach.
  claim if @phase is :studying(study) { study.is_of(@stone) }
  // What's played back, and so what the ledger counts, is this stone's history too.
  claim @playback.is_of(@stone)
  claim if @valve == :within_reach { @is_players and @stone.can_be_eased_off() }

pub fn Game.new(seed: Int) -> Game { Game { stone: Stone.new(seed), rng: random.new(seed) } }

// A stone as it's first found: two old veins, and the sea about to add another.
pub fn Game.on_the_beach(seed: Int) -> Game {
  var game = Game.new(seed)
  game.weather(2)
  game.look_at_blow()
  game.is_left_to_sea = true
  game
}

// This is still a player's stone, with every vein that it had before.
spec fn Game.is_still_players(self, before: Stone) -> Bool {
  @is_players
    and identical(@stone.outline, before.outline)
    and @stone.episodes.size >= before.episodes.size
    and every k, episode in before.episodes { identical(@stone.episodes[k], episode) }
}

pub fn Game.step(edit self, seconds: F32) {
  // Time alone never replaces a player's stone, polishes it, or gives it more than six veins.
  claim @is_players == old @is_players
  claim if old @is_players {
    @is_still_players(old @stone)
      and (old @phase is :replaying(_) or identical(@phase, old @phase))
      and @stone.episodes.size <= max(old @stone.episodes.size, 6)
  }

  // No blow lands while the question is open.
  claim if old @phase is :asking(_) { identical(@stone, old @stone) }

  // Time alone never ends a study, or changes it.
  claim if old @phase is :studying(_) { identical(@phase, old @phase) }

  // Nor does it alter a finished stone, though the sea may bring a new one.
  claim old @phase is :making
    or identical(@stone, old @stone)
    or (old @is_left_to_sea and @phase is :making and @stone.episodes.is_empty())

  // The sea's blows can't be eased off, and waiting never gives a second chance.
  claim if @can_ease_off() {
    old @valve == :within_reach and identical(@stone, old @stone)
  }

  @loupe.step(seconds)
  if edit @phase is :replaying(replay) {
    before = @playback.showing?.instant.episode
    replay.step(edit @playback, @stone, seconds)
    if replay.motion == :playing and @playback.showing?.instant.episode != before {
      @look_at_blow()
    }
  } else if not @playback.is_at_end(@stone) {
    @playback.seek(@stone, @playback.position + seconds / episode_seconds)
  }

  @rested = if @is_still() { @rested + seconds } else { 0 }
  if @is_left_to_sea { @let_sea_work() }
}

pub fn Game.ledger(self) -> Ledger {
  claim result.is_total_of(@playback.supplied_veins(@stone))

  @playback.ledger(@stone)
}

// The mouth of a crack is the last place to seal, so it's the best place to watch.
fn Game.look_at_blow(edit self) {
  episode = @playback.showing?.instant.episode else return
  @loupe.look_at(@stone.episodes[episode].blow.at)
}

fn Game.begin_episode(edit self, episode: Int) {
  @playback.seek(@stone, F32(episode) + 0.001)
  @look_at_blow()
}

// ## Making a stone

pub fn Game.choose(edit self, mineral: Mineral) {
  if not @stone.has(mineral) { (@mineral, @is_left_to_sea) = (mineral, false) }
}

pub fn Game.set_feed(edit self, feed: Feed) { (@feed, @is_left_to_sea) = (feed, false) }

// A blow belongs to the hand that began it, and no other can turn it, let it go or drop it.
fn Game.is_aimed_by_another(self, hand: Hand) -> Bool {
  claim result == (@aim is some(aim) and aim.hand != hand)

  (@aim?.hand else hand) != hand
}

pub fn Game.press(edit self, hand: Hand, at: Vec2) {
  claim if old @is_aimed_by_another(hand) { identical(self, old self) }

  if @is_aimed_by_another(hand) { return }
  @point(hand, at)
  if @phase is :making and @mineral is not none and @stone.can_be_struck_at(at) {
    (@aim, @is_left_to_sea) = (Aim { hand, from: at, to: at }, false)
  }
}

pub fn Game.point(edit self, hand: Hand, at: Vec2) {
  claim if old @is_aimed_by_another(hand) { identical(self, old self) }

  // Pointing begins no blow, and strikes none.
  claim (@aim is none) == (old @aim is none) and identical(@stone, old @stone)

  // Once the player has moved the loupe, it no longer matters where it was sent.
  claim if @phase is :studying(study) { study.sent_to is none or identical(self, old self) }

  if @is_aimed_by_another(hand) { return }
  if edit @aim is some(aim) {
    aim.to = at
  } else if @stone.outline.depth(at) > 0 and at != @loupe.goal {
    @loupe.look_at(at)
    if edit @phase is :studying(study) { study.free_loupe() }
  }
}

pub fn Game.release(edit self, hand: Hand) {
  // A blow that lands makes the stone a player's, and letting go of nothing doesn't.
  claim @is_players == (old @is_players or @stone.episodes.size > old @stone.episodes.size)
  claim old @phase is :making or identical(self, old self)
  claim if @stone.episodes.size > old @stone.episodes.size {
    (@valve == :within_reach) == (old @feed != :trickle)
  }

  claim if old @is_aimed_by_another(hand) { identical(self, old self) }

  if @is_aimed_by_another(hand) { return }
  aim = @aim.take() else return
  if aim.is_tap() {
    @strike(aim.from, sea.crosswise(@stone, edit @rng), tap_force)
  } else {
    @strike(aim.from, aim.angle(), aim.force())
  }
}

pub fn Game.cancel_aim(edit self, hand: Hand) {
  claim if old @is_aimed_by_another(hand) { identical(self, old self) }

  if @is_aimed_by_another(hand) { return }
  @aim = none
}

// If the last crack is still healing, it's finished at once.
fn Game.strike(edit self, at: Vec2, angle: F32, force: F32) {
  proved require @phase is :making

  mineral = @mineral else panic("a blow is only aimed while a mineral is left")
  blow = Blow { at, angle, force, seed: seeds.draw(edit @rng) }
  if not @stone.strike(blow, mineral, @feed) { panic("a blow is only aimed where it can land") }

  (@is_players, @has_sea_finished) = (true, false)
  @valve = if @feed == :trickle { :out_of_reach } else { :within_reach }
  @begin_episode(@stone.episodes.size - 1)
  @replace_used_mineral()
}

fn Game.replace_used_mineral(edit self) {
  if @mineral is some(chosen) and @stone.has(chosen) { @mineral = @stone.unused_minerals().first() }
}

// ## Easing off

fn Game.is_healing(self) -> Bool {
  @playback.showing is some(showing) and showing.instant.stage() != :sealed
}

pub fn Game.can_ease_off(self) -> Bool {
  @phase is :making and @valve == :within_reach and @is_healing()
}

pub fn Game.is_easing_off(self) -> Bool { @valve == :eased_off and @is_healing() }

pub fn Game.ease_off(edit self) {
  claim if old @can_ease_off() { @valve == :eased_off } else { identical(self, old self) }

  // It moves no crack and changes no older vein, and it leaves the choices and the sea as they are.
  claim @stone.is_same_but_newest_vein(old @stone)
  claim identical(self, Game { ..old self, stone: @stone, playback: @playback, valve: @valve })

  if not @can_ease_off() { return }
  showing = @playback.showing else panic("a crack is healing")
  @stone.ease_off(showing.vein.ticks)
  @playback.refresh(@stone)
  @valve = :eased_off
}

// ## Leaving it to the sea

// All that's left for the sea to do is to polish the stone, and that's up to its player.
pub fn Game.is_too_full_for_sea(self) -> Bool {
  @is_players and @stone.episodes.size >= sea_episodes
}

// A player who does anything but look takes the stone back.
pub fn Game.leave_to_sea(edit self, is_left: Bool) {
  claim if is_left and old @is_players and old @stone.episodes.size >= 6 {
    identical(self, old self)
  }

  if is_left and @is_too_full_for_sea() { return }
  if @phase is :making { (@aim, @is_left_to_sea) = (none, is_left) }
}

fn Game.is_still(self) -> Bool {
  is_moving = @phase is :replaying(replay) and replay.motion != :paused
  @playback.is_at_end(@stone) and not is_moving
}

// The sea strikes a stone until it's full of veins, then polishes it, and in the end brings
// another. But it gives a player's stone back as soon as that's full and has healed.
fn Game.let_sea_work(edit self) {
  proved require @is_left_to_sea

  if @phase is :replaying(_) {
    if @rested > admiring_seconds {
      self = Game { ..Game.new(seeds.draw(edit @rng)), is_left_to_sea: true }
    }
  } else if @is_too_full_for_sea() {
    if @is_still() { (@is_left_to_sea, @has_sea_finished) = (false, true) }
  } else if @phase is :asking(_) {
    return
  } else if @rested > rest_seconds and @stone.episodes.size >= sea_episodes {
    @phase = :replaying(Replay.new(:revealed))
  } else if @rested > rest_seconds {
    @weather(1)
    @begin_episode(@stone.episodes.size - 1)
  }
}

// Has the sea strike a few times, with no wait for the cracks to heal.
fn Game.weather(edit self, blows: Int) {
  proved require @phase is :making

  @valve = :out_of_reach
  for _ in 0..blows { sea.strike(edit @stone, edit @rng) }
  @playback.seek(@stone, F32(@stone.episodes.size))
  @replace_used_mineral()
}

// ## Replacing it

pub fn Game.start_over(edit self) { @ask_for(:bare_stone) }

// A puzzle for someone who's playing alone, since nobody has seen it being made.
pub fn Game.find_puzzle(edit self) { @ask_for(:puzzle) }

fn Game.ask_for(edit self, replacement: Replacement) {
  // A player's stone that's being made gets a question, however often it's asked for. No other
  // does.
  claim if old @is_players and old @phase is :making | :asking(_) {
    identical(self, Game { ..old self, aim: none, phase: :asking(replacement) })
  } else {
    not @is_players and @phase is not :asking(_)
  }

  if @is_players and @phase is :making | :asking(_) {
    (@aim, @phase) = (none, :asking(replacement))
  } else {
    @replace_with(replacement)
  }
}

// The sea rests again before it goes on, so that the stone is first seen as it was left.
pub fn Game.cancel_discard(edit self) {
  claim identical(self, Game { ..old self, phase: @phase, rested: @rested })
  claim if old @phase is :asking(_) { @phase is :making } else { identical(self, old self) }

  if @phase is :asking(_) { (@phase, @rested) = (:making, 0) }
}

pub fn Game.discard(edit self) {
  claim old @phase is :asking(_) or identical(self, old self)

  if @phase is :asking(replacement) { @replace_with(replacement) }
}

fn Game.replace_with(edit self, replacement: Replacement) {
  // No caller can skip the question.
  proved require not (@is_players and @phase is :making)

  self = Game { ..Game.new(seeds.draw(edit @rng)), feed: @feed }
  if replacement == :puzzle {
    @weather(sea_episodes)
    @hand_over()
  }
}

// ## Studying it

pub fn Game.can_hand_over(self) -> Bool {
  @phase is :making and @stone.episodes.size >= puzzle.fewest_veins
}

pub fn Game.hand_over(edit self) {
  claim if old @can_hand_over() {
    @phase is :studying(study)
      and study.checks == 0
      and (study.crossings.is_empty() or not study.is_right())
  }

  if @can_hand_over() { @begin_study(Study.new(@stone, edit @rng)) }
}

// A crack that's still healing would give itself away, so it's finished at once. The loupe is moved
// off the last blow for the same reason.
fn Game.begin_study(edit self, take study: Study) {
  proved require study.is_of(@stone)
  claim @playback.is_at_end(@stone)

  @playback.seek(@stone, F32(@stone.episodes.size))
  (@aim, @loupe, @is_left_to_sea) = (none, Loupe.new(), false)
  (@phase, @was_studied) = (:studying(study), true)
  @visit_next_crossing()
}

pub fn Game.visit_next_crossing(edit self) {
  claim if @phase is :studying(study) and not study.crossings.is_empty() {
    @named_ring() is some(ring) and identical(@loupe.goal, study.crossings[ring].at)
  }

  if edit @phase is :studying(study) and study.visit_next() is some(crossing) {
    @loupe.look_at(crossing.at)
  }
}

pub fn Game.named_ring(self) -> Size? {
  if @phase is :studying(study) { study.named_ring(@loupe.goal) } else { none }
}

// The episode whose vein the panel says is in the loupe. A ring's center is on its younger vein, so
// that's not said of a ring that the loupe was sent to, unless a check has told it already.
pub fn Game.sighted_vein(self) -> Size? {
  claim if @phase is :studying(study) and study.sent_to is some(ring) and result is not none {
    study.objection?.cut == study.crossings[ring].cut
  }

  if @phase is :studying(study) and study.sent_to is some(ring) {
    if study.objection?.cut != study.crossings[ring].cut { return none }
  }

  @stone.vein_at(@loupe.goal)?.episode
}

pub fn Game.reorder(edit self, guess: List<Int>) {
  claim if old @phase is :studying(_) { @phase is :studying(study) and study.guess == guess }

  if edit @phase is :studying(study) { study.reorder(guess) }
}

pub fn Game.check(edit self) {
  claim identical(@stone, old @stone)
  claim if old @phase is not :studying(_) { identical(self, old self) }

  // A right order ends the study as solved. Any other leaves it open, and a full one gets a reason.
  claim if old @phase is :studying(before) {
    if before.is_right() {
      @phase is :replaying(replay) and replay.outcome is :solved(_, _, _)
    } else {
      @phase is :studying(after)
        and after.guess == before.guess
        and (after.objection is not none)
          == puzzle.lists_each_once(after.guess, @stone.episodes.size)
    }
  }

  // A refused order takes the loupe to the red ring, and that's the one that's named.
  claim if @phase is :studying(after) and after.objection is some(red) {
    identical(@loupe.goal, red.at)
      and @named_ring() is some(ring)
      and identical(after.crossings[ring], red)
  }

  // Whatever the survey found, what really happened is never called wrong.
  claim if old @phase is :studying(before) and before.is_history() {
    @phase is :replaying(replay) and replay.outcome is :solved(_, _, true)
  }

  if edit @phase is :studying(study) {
    is_right = study.check()
    if study.objection is some(crossing) { @loupe.look_at(crossing.at) }
    if is_right {
      @phase =
        :replaying(Replay.new(:solved(study.checks, study.count_answers(), study.is_history())))
    }
  }
}

pub fn Game.is_giving_up(self) -> Bool { @phase is :studying(study) and study.is_giving_up }

// This is still the study that it was before, with the same list and the same count of tries.
spec fn Game.is_still_studying(self, before: Study) -> Bool {
  @phase is :studying(study) and study.guess == before.guess and study.checks == before.checks
}

pub fn Game.give_up(edit self) {
  // It only opens a question, however often it's asked for.
  claim if old @phase is :studying(before) { @is_still_studying(before) and @is_giving_up() }

  if edit @phase is :studying(study) { study.set_giving_up(true) }
}

pub fn Game.cancel_giving_up(edit self) {
  claim if old @phase is :studying(before) { @is_still_studying(before) and not @is_giving_up() }

  if edit @phase is :studying(study) { study.set_giving_up(false) }
}

pub fn Game.show_answer(edit self) {
  claim if old @is_giving_up() { @phase is :replaying(_) } else { identical(self, old self) }

  if @is_giving_up() { @phase = :replaying(Replay.new(:revealed)) }
}

// ## Replaying it

pub fn Game.polish(self) -> F32 {
  if @phase is :replaying(replay) { replay.polish } else { 0 }
}

pub fn Game.play_or_pause(edit self) {
  @is_left_to_sea = false
  if edit @phase is :replaying(replay) {
    if replay.motion == :paused { replay.play(@playback.is_at_end(@stone)) } else { replay.pause() }
  }
}

pub fn Game.scrub(edit self, position: F32) {
  @is_left_to_sea = false
  if edit @phase is :replaying(replay) {
    replay.pause()
    @playback.seek(@stone, position)
  }
}

pub fn Game.replay_episode(edit self, episode: Int) {
  @is_left_to_sea = false
  if edit @phase is :replaying(replay) {
    replay.play(false)
    @begin_episode(episode)
  }
}

// ## Coming back to it

// What it takes to come back to this stone. One that's only ever been the sea's has none.
pub fn Game.snapshot(self) -> Snapshot? {
  claim (result is not none) == (@is_players or @was_studied)

  if not (@is_players or @was_studied) { return none }
  Snapshot { code: code.write(Recipe.of(@stone)), progress: @progress() }
}

fn Game.progress(self) -> Progress {
  match @phase {
    :making | :asking(_) => :making(@mineral, @feed)
    :studying(study) => :studying(study.guess, study.checks)
    :replaying(replay) => :polished(replay.outcome)
  }
}

// This is none if the snapshot can't be read.
pub fn Game.resume(snapshot: Snapshot, seed: Int) -> Game? {
  claim (result is none) == (snapshot.recipe() is none)
  claim if result is some(game) {
    identical(some(Recipe.of(game.stone)), snapshot.recipe())
      and game.progress() == snapshot.progress
  }

  // It has healed, the sea is off and no question is open. If it was being made, it's a player's.
  claim if result is some(game) {
    game.playback.is_at_end(game.stone)
      and not game.is_left_to_sea
      and game.phase is not :asking(_)
      and not game.is_giving_up()
      and if game.phase is :making { game.is_players } else { game.was_studied }
  }

  var game = Game.healed((try snapshot.recipe()).make(), seed)
  match snapshot.progress {
    :making(mineral, feed) => {
      (game.is_players, game.mineral, game.feed) = (true, mineral, feed)
      game.look_at_blow()
    }
    :studying(guess, checks) => game.begin_study(Study.resume(game.stone, guess, checks))
    :polished(outcome) =>
      (game.phase, game.was_studied) = (:replaying(Replay.finished(outcome)), true)
  }

  game
}

// A study of a link's stone, or none if the link is damaged. `last` is the last link's stone, as it
// was left.
pub fn Game.open_link(text: Str, last: Snapshot?, seed: Int) -> Game? {
  claim (result is not none) == (code.read(text) is some(recipe) and recipe.strikes.size >= 2)
  claim if result is some(game) {
    identical(some(Recipe.of(game.stone)), code.read(text))
      and game.is_from_link
      and game.playback.is_at_end(game.stone)
      and game.phase is :studying(_)
  }

  // It's the study that was left unfinished, or else a fresh one that doesn't begin as an answer.
  claim if result is some(game) and game.phase is :studying(study) {
    if last is some(left)
        and left.code == text
        and left.recipe() is not none
        and left.progress is :studying(guess, checks) {
      study.guess == guess and study.checks == checks
    } else {
      study.checks == 0 and (study.crossings.is_empty() or not study.is_right())
    }
  }

  var game = Game.healed(try link.stone_in(text), seed)
  if last is some(left)
      and left.code == text
      and left.recipe() is not none
      and left.progress is :studying(guess, checks) {
    game.begin_study(Study.resume(game.stone, guess, checks))
  } else {
    game.hand_over()
  }

  game.is_from_link = true
  game
}

fn Game.healed(take stone: Stone, seed: Int) -> Game {
  claim result.playback.is_at_end(result.stone)

  var game = Game { stone, rng: random.new(seed) }
  game.playback.seek(game.stone, F32(game.stone.episodes.size))
  game.replace_used_mineral()
  game
}
