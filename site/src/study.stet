// The second player's work: a guess at the order of the episodes, and what checking it has shown.
import random { Rng }
import shading { Vec2 }
import ./crossings { Crossing }
import ./puzzle { Cut }
import ./stone { Stone }

pub const ring_radius: F32 = 32

// `guess` lists the episodes from oldest to youngest. `objection` is a crossing that spoke against
// it when it was last checked, and `visited` is how far the tour of them has come. `sent_to` is the
// one that the tour or a check sent the loupe to, until the player moves it. While
// `is_giving_up`, the player has yet to say whether to be shown the answer.
pub type Study {
  pub readonly crossings: List<Crossing>,
  pub readonly guess: List<Int>,
  pub readonly objection: Crossing? = none,
  pub readonly checks: Int = 0,
  pub readonly episode_count: Size,
  pub readonly sent_to: Size? = none,
  pub readonly is_giving_up: Bool = false,
  visited: Int = -1,
}
  claim if @sent_to is some(ring) { ring < @crossings.size }
  // The red ring is always one of the crossings, and one that the guess has backward.
  claim if @objection is some(red) {
    puzzle.has_backward(@guess, red.cut) and any crossing in @crossings { identical(crossing, red) }
  }

pub spec fn Study.is_of(self, stone: Stone) -> Bool {
  @episode_count == stone.episodes.size and identical(@crossings, crossings.search(stone.face()))
}

// The guess names each episode once, and agrees with every crossing.
pub spec fn Study.is_right(self) -> Bool {
  puzzle.lists_each_once(@guess, @episode_count)
    and every crossing in @crossings { not puzzle.has_backward(@guess, crossing.cut) }
}

pub fn Study.new(stone: Stone, edit rng: Rng) -> Study {
  claim result.is_of(stone) and puzzle.lists_each_once(result.guess, result.episode_count)
  claim result.crossings.is_empty() or not result.is_right()

  var study = Study.resume(stone, List.filled_by(stone.episodes.size, k => k), 0)

  // The list mustn't begin as an answer, unless every order is one.
  rng.shuffle(edit study.guess)
  while not study.crossings.is_empty() and study.verdict() == :accepted {
    rng.shuffle(edit study.guess)
  }

  study
}

pub fn Study.resume(stone: Stone, guess: List<Int>, checks: Int) -> Study {
  Study {
    crossings: crossings.search(stone.face()),
    guess,
    checks,
    episode_count: stone.episodes.size,
  }
}

fn Study.cuts(self) -> List<Cut> { @crossings.map(crossing => crossing.cut) }

fn Study.verdict(self) -> puzzle.Verdict { puzzle.judge(@guess, @episode_count, @cuts()) }

pub fn Study.count_answers(self) -> Int { puzzle.count_orders(@episode_count, @cuts()) }

pub fn Study.is_history(self) -> Bool {
  claim result == (@guess.size == @episode_count and every k, episode in @guess { episode == k })

  @guess == List.filled_by(@episode_count, k => k)
}

// An objection stands until the guess agrees with it.
pub fn Study.reorder(edit self, guess: List<Int>) {
  claim identical(self, Study { ..old self, guess, objection: @objection })

  @guess = guess
  if @objection is some(crossing) and not crossing.cut.is_backward_in(@guess) { @objection = none }
}

// Returns whether the guess is right.
pub fn Study.check(edit self) -> Bool {
  claim result == @is_right()
  claim identical(self, Study {
    ..old self,
    objection: @objection,
    sent_to: @sent_to,
    checks: old @checks + 1,
  })

  claim if @objection is some(red) { @sent_to is some(ring) and identical(@crossings[ring], red) }

  // A full order that's refused is always told why.
  claim (@objection is not none) == (not result and puzzle.lists_each_once(@guess, @episode_count))

  verdict = @verdict()
  @checks += 1
  @objection = if verdict is :contradicted(at) { @crossings[at] } else { none }
  if verdict is :contradicted(at) { @sent_to = at }
  verdict == :accepted
}

// Goes through the crossings in turn.
pub fn Study.visit_next(edit self) -> Crossing? {
  claim identical(self, Study { ..old self, visited: @visited, sent_to: @sent_to })
  claim if result is some(next) { @sent_to is some(ring) and identical(@crossings[ring], next) }

  if @crossings.is_empty() { return none }
  @visited = (@visited + 1) % @crossings.size
  @sent_to = @visited
  @crossings[@visited]
}

pub fn Study.set_giving_up(edit self, is_giving_up: Bool) { @is_giving_up = is_giving_up }

pub fn Study.free_loupe(edit self) { @sent_to = none }

// Which crossing to name and draw boldly while the loupe's center is here.
pub fn Study.named_ring(self, center: Vec2) -> Size? {
  claim if @sent_to is not none { result == @sent_to }
  claim if @sent_to is none {
    (result is none) == every ring in @crossings { not (distance(ring, center) < 32) }
  }

  claim if @sent_to is none and result is some(named) {
    is_nearest(@crossings, center, named) and distance(@crossings[named], center) < 32
  }

  if @sent_to is not none { return @sent_to }
  var nearest: Size? = none, least = ring_radius
  for k, ring in @crossings {
    invariant every passed in @crossings[..k] { not (distance(passed, center) < least) }
    invariant if nearest is some(best) {
      is_nearest(@crossings[..k], center, best)
        and identical(least, distance(@crossings[best], center))
        and least < 32
    } else {
      identical(least, ring_radius)
    }

    if distance(ring, center) < least { (nearest, least) = (k, distance(ring, center)) }
  }

  nearest
}

fn distance(ring: Crossing, place: Vec2) -> F32 { (ring.at - place).length() }

// No ring's center is nearer than the winner's, and a tie goes to the lower number.
spec fn is_nearest(rings: [Crossing], place: Vec2, winner: Size) -> Bool {
  winner < rings.size and every k, ring in rings {
    (theirs, own) = (distance(ring, place), distance(rings[winner], place))
    not (theirs < own) and (k >= winner or theirs != own)
  }
}
