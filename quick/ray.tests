import ../general/line { Line }

// Checks that the ray leaves each row and each column just where the line does.
fn has_same_steps(offset: Offset) -> Bool {
  ray = Ray.new(offset)
  var line = Line.new(offset), used = Progress {}
  while line.steps_left > 0 {
    is_sideways = line.step().is_sideways()
    if is_sideways {
      if ray.along_by(used.across) != used.along { return false }
      used.across += 1
    } else {
      if ray.across_by(used.along) != used.across { return false }
      used.along += 1
    }

    if ray.came_sideways(used) != is_sideways { return false }
  }

  ray.across_by(used.along) == used.across and ray.along_by(used.across) == used.along
}

test "a ray takes a line's steps" (x: Steps, y: Steps) { expect has_same_steps(Offset { x, y }) }

test "the shortest and the longest rays take a line's steps" {
  x = each(0, 1, 2, 3, 1365, max_ray - 1, max_ray)
  y = each(0, 1, 2, 3, 1365, max_ray - 1, max_ray)
  expect has_same_steps(Offset { x, y })
}
