test "the floor falls at once" {
  var floor = Floor.new(3, 500)
  floor.add(-200)
  expect floor.level() == -200
}

test "the floor rises when the last window with a low level is dropped" {
  var floor = Floor.new(3, 0)
  for _ in 0..23 { floor.add(900) }
  expect floor.level() == 0
  floor.add(900)
  expect floor.level() == 900
}

type SmallStagger = Int where 1 <= it <= 4

test "the floor is the lowest level since its window began" (stagger: SmallStagger, noise: [i8]) {
  // The levels climb, so that each dropped window makes a difference.
  levels: List<Level> = List.filled_by(100, at => 20 * at + Int(noise.get(at) else 0))
  var floor = Floor.new(stagger, levels[0])
  for at in 1..levels.size {
    floor.add(levels[at])
    began = max(0, at / stagger - 7) * stagger
    expect floor.level() == levels[began..at + 1].min()
  }
}
