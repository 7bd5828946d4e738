// Handing the stone over, checking an order, and the question that comes before giving up.
part of game

pub fn Game.can_hand_over(self) -> Bool {
  @phase is :making and @stone.episodes.size >= puzzle.fewest_veins
}

pub fn Game.hand_over(edit self) {
  claim if old @can_hand_over() {
    @playback.is_at_end(@stone)
      and @phase is :studying(study)
      and study.checks == 0
      and (study.crossings.is_empty() or not study.is_right())
  }

  if @can_hand_over() { @begin_study(Study.new(@stone, edit @rng)) }
}

// A crack that's still healing would give itself away, so it's finished at once. The loupe is moved
// off the last blow for the same reason.
fn Game.begin_study(edit self, take study: Study) {
  proved require study.is_of(@stone)
  claim @playback.is_at_end(@stone)

  @playback.seek(@stone, F32(@stone.episodes.size))
  (@aim, @loupe, @is_left_to_sea) = (none, Loupe.new(), false)
  (@phase, @was_studied) = (:studying(study), true)
  @visit_next_crossing()
}

pub fn Game.visit_next_crossing(edit self) {
  claim if @phase is :studying(study) and not study.crossings.is_empty() {
    @named_ring() is some(ring) and identical(@loupe.goal, study.crossings[ring].at)
  }

  if edit @phase is :studying(study) and study.visit_next() is some(crossing) {
    @loupe.look_at(crossing.at)
  }
}

pub fn Game.named_ring(self) -> Size? {
  if @phase is :studying(study) { study.named_ring(@loupe.goal) } else { none }
}

// The episode whose vein the panel says is in the loupe. A ring's center is on its younger vein, so
// that's not said of a ring that the loupe was sent to, unless a check has told it already.
pub fn Game.sighted_vein(self) -> Size? {
  claim if @phase is :studying(study) and study.sent_to is some(ring) and result is not none {
    study.objection?.cut == study.crossings[ring].cut
  }

  if @phase is :studying(study) and study.sent_to is some(ring) {
    if study.objection?.cut != study.crossings[ring].cut { return none }
  }

  @stone.face().vein_at(@loupe.goal)?.episode
}

pub fn Game.reorder(edit self, guess: List<Int>) {
  claim if old @phase is :studying(_) { @phase is :studying(study) and study.guess == guess }

  if edit @phase is :studying(study) { study.reorder(guess) }
}

pub fn Game.check(edit self) {
  claim identical(@stone, old @stone)
  claim if old @phase is not :studying(_) { identical(self, old self) }

  // A right order ends the study as solved. Any other leaves it open, and a full one gets a reason.
  claim if old @phase is :studying(before) {
    if before.is_right() {
      @phase is :replaying(replay) and replay.outcome is :solved(_, _, _)
    } else {
      @phase is :studying(after)
        and after.guess == before.guess
        and (after.objection is not none)
          == puzzle.lists_each_once(after.guess, @stone.episodes.size)
    }
  }

  // A refused order takes the loupe to the red ring, and that's the one that's named.
  claim if @phase is :studying(after) and after.objection is some(red) {
    identical(@loupe.goal, red.at)
      and @named_ring() is some(ring)
      and identical(after.crossings[ring], red)
  }

  // Whatever the search found, what really happened is never called wrong.
  claim if old @phase is :studying(before) and before.is_history() {
    @phase is :replaying(replay) and replay.outcome is :solved(_, _, true)
  }

  if edit @phase is :studying(study) {
    is_right = study.check()
    if study.objection is some(crossing) { @loupe.look_at(crossing.at) }
    if is_right {
      @phase =
        :replaying(Replay.new(:solved(study.checks, study.count_answers(), study.is_history())))
    }
  }
}

pub fn Game.is_giving_up(self) -> Bool { @phase is :studying(study) and study.is_giving_up }

// This is still the study that it was before, with the same list and the same count of tries.
spec fn Game.is_still_studying(self, before: Study) -> Bool {
  @phase is :studying(study) and study.guess == before.guess and study.checks == before.checks
}

pub fn Game.give_up(edit self) {
  // It only opens a question, however often it's asked for.
  claim if old @phase is :studying(before) { @is_still_studying(before) and @is_giving_up() }

  if edit @phase is :studying(study) { study.set_giving_up(true) }
}

pub fn Game.cancel_giving_up(edit self) {
  claim if old @phase is :studying(before) { @is_still_studying(before) and not @is_giving_up() }

  if edit @phase is :studying(study) { study.set_giving_up(false) }
}

pub fn Game.show_answer(edit self) {
  claim if old @is_giving_up() { @phase is :replaying(_) } else { identical(self, old self) }

  if @is_giving_up() { @phase = :replaying(Replay.new(:revealed)) }
}
