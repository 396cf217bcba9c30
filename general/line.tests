const origin = Point { x: 0, y: 0 }

// A Line has no `==`, since some of its fields are only for proofs. These are all the others.
fn Line.state(self) -> (Direction, Direction, Int, Int, Int, Int) {
  (@sideways, @vertical, @width, @height, @error, @steps_left)
}

fn all_steps(offset: Offset) -> List<Direction> {
  var line = Line.new(offset)
  List.filled_by(line.steps_left, _ => line.step())
}

expect all_steps(Offset { x: 0, y: -2 }) == [:up, :up]
expect all_steps(Offset { x: 2, y: 2 }) == [:right, :down, :right, :down]
expect all_steps(Offset { x: -4, y: 1 }) == [:left, :left, :down, :left, :left]

test "the steps end at the target, and only visit pixels that the ray touches" (x: i8, y: i8) {
  var at = origin
  for direction in all_steps(Offset { x, y }) {
    at = at.toward(direction)
    expect 2 * (at.x * y - at.y * x).abs() <= Int(x).abs() + Int(y).abs()
  }

  expect at == Point { x, y }
}

test "a leap is the same as its steps" (offset: Offset, leaps: List<u8>) {
  var leaper = Line.new(offset), stepper = Line.new(offset), at = origin
  for leap in leaps {
    steps = min(Int(leap) + 1, leaper.steps_left)
    if steps == 0 { break }
    landing = leaper.leap(at, steps)
    for _ in 0..steps { at = at.toward(stepper.step()) }
    expect landing == at and leaper.state() == stepper.state()
  }
}

test "the longest leaps end at the target" {
  x = each(-(1 << 31), 0, 1, (1 << 31) - 1, 1 << 31)
  y = each(-(1 << 31), 0, 1, (1 << 31) - 1, 1 << 31)
  var line = Line.new(Offset { x, y }), at = origin
  while line.steps_left > 0 { at = line.leap(at, min(line.steps_left, max_leap)) }
  expect at == Point { x, y }
}

test "dropping a run is the same as taking its steps" (x: i8, y: i8, taken: u8) {
  steps = all_steps(Offset { x, y })
  if taken >= steps.size { return }
  var dropper = Line.new(Offset { x, y })
  for _ in 0..=taken { _ = dropper.step() }

  var stepper = copy dropper
  for direction in steps[Int(taken) + 1..] {
    if direction != steps[taken] { break }
    _ = stepper.step()
  }

  dropper.drop_run(steps[taken])
  expect dropper.state() == stepper.state()
}
