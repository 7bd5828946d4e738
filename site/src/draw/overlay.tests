import shading { Vec2, vec2 }

fn bold_rings(game: Game) -> List<Vec2> {
  marks_for(game, 0).filter(mark => mark.radius == 32 and mark.thickness > 3).map(mark => mark.from)
}

test "among rings that overlap, just the one that's named is bold, and after a check it's red too" {
  var game = Game.new(200)
  game.find_puzzle()
  :studying(study) = copy game.phase else panic("a puzzle is studied")
  centers = study.crossings.map(ring => ring.at)
  expect centers.any(one => centers.count(other => (other - one).length() < 32) > 1)
  expect centers == centers.sorted_by(center => center.x)

  for k, center in centers {
    expect game.named_ring() == k and bold_rings(game) == [center]
    game.visit_next_crossing()
  }

  game.reorder([0, 1, 2, 4, 3, 5])
  game.check()
  red = marks_for(game, 0).filter(mark => mark.color.g < 0.1).map(mark => mark.from)
  expect red.size == 1 and red != [centers[0]] and bold_rings(game) == red

  game.point(:keys, vec2(600, -250))
  expect game.named_ring() is none and bold_rings(game) == []
}
