// Choosing a mineral and a flow, and aiming and striking a blow.
part of game

const tap_force: F32 = 0.75

pub fn Game.choose(edit self, mineral: Mineral) {
  if not @stone.has(mineral) { (@mineral, @is_left_to_sea) = (mineral, false) }
}

pub fn Game.set_feed(edit self, feed: Feed) { (@feed, @is_left_to_sea) = (feed, false) }

// A blow belongs to the hand that began it, and no other can turn it, let it go or drop it.
fn Game.is_aimed_by_another(self, hand: Hand) -> Bool {
  claim result == (@aim is some(aim) and aim.hand != hand)

  (@aim?.hand else hand) != hand
}

pub fn Game.press(edit self, hand: Hand, at: Vec2) {
  claim if old @is_aimed_by_another(hand) { identical(self, old self) }

  if @is_aimed_by_another(hand) { return }
  @point(hand, at)
  if @phase is :making and @mineral is not none and @stone.can_be_struck_at(at) {
    (@aim, @is_left_to_sea) = (Aim { hand, from: at, to: at }, false)
  }
}

pub fn Game.point(edit self, hand: Hand, at: Vec2) {
  claim if old @is_aimed_by_another(hand) { identical(self, old self) }

  // Pointing begins no blow, and strikes none.
  claim (@aim is none) == (old @aim is none) and identical(@stone, old @stone)

  // Once the player has moved the loupe, it no longer matters where it was sent.
  claim if @phase is :studying(study) { study.sent_to is none or identical(self, old self) }

  if @is_aimed_by_another(hand) { return }
  if edit @aim is some(aim) {
    aim.to = at
  } else if @stone.outline.depth(at) > 0 and at != @loupe.goal {
    @loupe.look_at(at)
    if edit @phase is :studying(study) { study.free_loupe() }
  }
}

pub fn Game.release(edit self, hand: Hand) {
  // A blow that lands makes the stone a player's, and letting go of nothing doesn't.
  claim @is_players == (old @is_players or @stone.episodes.size > old @stone.episodes.size)
  claim old @phase is :making or identical(self, old self)
  claim if @stone.episodes.size > old @stone.episodes.size {
    (@valve == :within_reach) == (old @feed != :trickle)
  }

  claim if old @is_aimed_by_another(hand) { identical(self, old self) }

  if @is_aimed_by_another(hand) { return }
  aim = @aim.take() else return
  if aim.is_tap() {
    @strike(aim.from, sea.crosswise(@stone, edit @rng), tap_force)
  } else {
    @strike(aim.from, aim.angle(), aim.force())
  }
}

pub fn Game.cancel_aim(edit self, hand: Hand) {
  claim if old @is_aimed_by_another(hand) { identical(self, old self) }

  if @is_aimed_by_another(hand) { return }
  @aim = none
}

// If the last crack is still healing, it's finished at once.
fn Game.strike(edit self, at: Vec2, angle: F32, force: F32) {
  proved require @phase is :making

  mineral = @mineral else panic("a blow is only aimed while a mineral is left")
  blow = Blow { at, angle, force, seed: seeds.draw(edit @rng) }
  if not @stone.strike(blow, mineral, @feed) { panic("a blow is only aimed where it can land") }

  (@is_players, @has_sea_finished) = (true, false)
  @valve = if @feed == :trickle { :out_of_reach } else { :within_reach }
  @begin_episode(@stone.episodes.size - 1)
  @replace_used_mineral()
}

fn Game.replace_used_mineral(edit self) {
  if @mineral is some(chosen) and @stone.has(chosen) { @mineral = @stone.unused_minerals().first() }
}
