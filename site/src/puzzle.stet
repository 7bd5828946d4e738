// Judging a guess at the order of a stone's episodes. Episodes are numbered from 0 in the order
// that they happened, and a guess lists them from oldest to youngest.

// With fewer veins there's nothing to put in order, so there's no study and no link.
pub const fewest_veins = 2

// What one crossing shows.
pub data Cut { older: Size, younger: Size } where older < younger

// `contradicted` holds the position of a cut that the guess has backward.
pub type Verdict = accepted | incomplete | contradicted(Size)

pub spec fn lists_each_once(guess: [Int], episode_count: Int) -> Bool {
  guess.size == episode_count and every episode in 0..episode_count { guess.has(episode) }
}

// Whether the guess puts a vein before one that it cuts.
pub spec fn has_backward(guess: [Int], cut: Cut) -> Bool {
  any later in 0..guess.size {
    guess[later] == cut.older and any earlier in 0..later { guess[earlier] == cut.younger }
  }
}

pub fn judge(guess: [Int], episode_count: Size, cuts: [Cut]) -> Verdict {
  // Any ordering that agrees with all the crossings is accepted, and no other is.
  claim (result == :accepted)
    == (lists_each_once(guess, episode_count)
      and every cut in cuts { not has_backward(guess, cut) })
  claim (result == :incomplete) == not lists_each_once(guess, episode_count)

  // A guess is only shown a crossing that really does speak against it.
  claim if result is :contradicted(at) { at < cuts.size and has_backward(guess, cuts[at]) }

  if not is_complete(guess, episode_count) { return :incomplete }
  for at, cut in cuts {
    if cut.is_backward_in(guess) { return :contradicted(at) }
  }

  :accepted
}

pub fn is_complete(guess: [Int], episode_count: Size) -> Bool {
  claim result == lists_each_once(guess, episode_count)

  if guess.size != episode_count { return false }
  for episode in 0..episode_count {
    if not guess.has(episode) { return false }
  }

  true
}

pub fn Cut.is_backward_in(self, guess: [Int]) -> Bool {
  claim result == has_backward(guess, self)

  younger_at = guess.find(@younger) else return false
  for later in younger_at + 1..guess.size {
    if guess[later] == @older { return true }
  }

  false
}

// Whatever the crossings are, a player who gives the true history is never told that it's wrong.
pub proof fn truth_is_accepted(history: [Int], cuts: [Cut]) {
  require every k in 0..history.size { history[k] == k }
  claim judge(history, history.size, cuts) == :accepted
}

// How many orderings agree with all the cuts.
pub fn count_orders(episode_count: Int, cuts: [Cut]) -> Int {
  require 0 <= episode_count <= 16

  // A set of episodes is a number with a bit for each. `ways` counts the orders in which just that
  // set could have come first.
  var ways = List.filled(1 << episode_count, 0)
  ways[0] = 1
  for done in 0..ways.size {
    for next in 0..episode_count {
      is_ready = cuts.all(cut => cut.younger != next or is_in(done, cut.older))
      if is_ready and not is_in(done, next) { ways[done | (1 << next)] += ways[done] }
    }
  }

  ways[ways.size - 1]
}

fn is_in(set: Int, episode: Int) -> Bool { (set >> episode) & 1 == 1 }
