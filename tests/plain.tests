// A slow and obvious version of the package, which looks at one pixel at a time. It shares none of
// the package's logic, and the other tests compare the two.

import pixelmask {
  Contact, Direction, Ending, Gait, Mask, Moved, Normal, Offset, Point, Surface, WalkOptions,
  Walked,
}

pub data Grid { width: Size, height: Size, cells: List<Bool> }

pub fn Grid.of_pixels(width: Size, height: Size, is_solid: fn(Int, Int) -> Bool) -> Grid {
  Grid { width, height, cells: List.filled_by(width * height, i => is_solid(i % width, i / width)) }
}

pub fn Grid.mask(self) -> Mask { Mask.of_pixels(@width, @height, (x, y) => @is_solid(x, y)) }

fn Grid.has(self, x: Int, y: Int) -> Bool { 0 <= x < @width and 0 <= y < @height }

pub fn Grid.is_solid(self, x: Int, y: Int) -> Bool { @has(x, y) and @cells[y * @width + x] }

pub fn Grid.overlaps(self, sprite: Grid, at: Point) -> Bool {
  for y in 0..sprite.height {
    for x in 0..sprite.width {
      if sprite.is_solid(x, y) and @is_solid(at.x + x, at.y + y) { return true }
    }
  }

  false
}

pub fn Grid.paint(edit self, brush: Grid, at: Point, solid: Bool) -> Int {
  var changed = 0
  for y in at.y..at.y + brush.height {
    for x in at.x..at.x + brush.width {
      if brush.is_solid(x - at.x, y - at.y) and @has(x, y) and @is_solid(x, y) != solid {
        @cells[y * @width + x] = solid
        changed += 1
      }
    }
  }

  changed
}

// Lists the pixel edges that a ray between the two centers crosses, in order, and sideways first at
// a corner.
pub fn steps_of(offset: Offset) -> List<Direction> {
  (width, height) = (offset.x.abs(), offset.y.abs())
  var steps = List<Direction>(), across = 0, along = 0
  while across < width or along < height {
    if along == height or across < width and (2 * across + 1) * height <= (2 * along + 1) * width {
      steps.push(if offset.x < 0 { :left } else { :right })
      across += 1
    } else {
      steps.push(if offset.y < 0 { :up } else { :down })
      along += 1
    }
  }

  steps
}

fn beside(at: Point, direction: Direction) -> Point {
  match direction {
    :left => Point { ..at, x: at.x - 1 }
    :right => Point { ..at, x: at.x + 1 }
    :up => Point { ..at, y: at.y - 1 }
    :down => Point { ..at, y: at.y + 1 }
  }
}

pub fn Grid.first_contact(self, sprite: Grid, from: Point, offset: Offset) -> Contact? {
  var at = from
  for side in steps_of(offset) {
    if @overlaps(sprite, beside(at, side)) { return Contact { at, side } }
    at = beside(at, side)
  }

  none
}

// Walks forward for as long as it takes to even out the slope, and returns the first place on the
// way.
fn Grid.climbed(self, sprite: Grid, from: Point, side: Direction, gait: Gait) -> Point? {
  if not @overlaps(sprite, beside(from, :down)) { return none }
  var at = from, places = List<Point>()
  loop {
    goes_forward = not @overlaps(sprite, beside(at, side))
    at = beside(at, if goes_forward { side } else { :up })
    rise = from.y - at.y
    ledge = (places.last() else from).y - at.y
    is_above_slope = (rise - 1) * 100 >= (places.size + 1) * gait.max_grade
    if @overlaps(sprite, at) or ledge > gait.max_step { return none }
    if rise > gait.max_step and is_above_slope { return none }
    if goes_forward { places.push(at) }
    if goes_forward and rise * 100 <= places.size * gait.max_grade { return places[0] }
  }
}

// Returns the rows of the ledges that go on downhill (1) or uphill (-1) from a body, a column at a
// time, and says whether they end at one that's too high.
fn Grid.ledges(
  self,
  sprite: Grid,
  from: Point,
  side: Direction,
  sign: Int,
  gait: Gait,
) -> (List<Int>, Bool) {
  highest = max(gait.max_step, gait.max_grade / 100 + 1)
  var at = from, rows = List<Int>()
  while rows.size < 10 {
    start = at.y
    while sign < 0 and @overlaps(sprite, beside(at, side)) and not @overlaps(sprite, at) {
      at = beside(at, :up)
    }

    if @overlaps(sprite, at) or @overlaps(sprite, beside(at, side)) { break }
    at = beside(at, side)
    while sign > 0 and at.y - start <= highest and not @overlaps(sprite, beside(at, :down)) {
      at = beside(at, :down)
    }

    if (at.y - start).abs() > highest { return (rows, true) }
    if at.y == start { break }
    rows.push(at.y)
  }

  (rows, false)
}

fn Grid.is_on_face(self, sprite: Grid, at: Point, uphill: Direction, gait: Gait) -> Bool {
  (lower, is_sheer) = @ledges(sprite, at, if uphill is :left { :right } else { :left }, 1, gait)
  if lower.size < 4 and not is_sheer { return false }
  below = [at.y] + lower.first_items(4)
  above = [at.y] + @ledges(sprite, at, uphill, -1, gait).0.first_items(11 - below.size)
  for i, top in above {
    for j, bottom in below {
      if bottom - top < (gait.max_grade + 25) * (i + j) / 100 { return false }
    }
  }

  above.size + below.size == 12
}

fn Grid.slipped(self, sprite: Grid, at: Point, gait: Gait) -> Point? {
  for (wall, x) in [(Direction.left, at.x + 1), (Direction.right, at.x - 1)] {
    if @is_on_face(sprite, at, wall, gait) { return Point { x, y: at.y + 1 } }
    if not @overlaps(sprite, beside(at, wall)) or @climbed(sprite, at, wall, gait) is not none {
      continue
    }

    var drop = 0
    while not @overlaps(sprite, Point { x, y: at.y + drop }) {
      if drop * 100 > gait.max_grade { return Point { x, y: at.y + 1 } }
      drop += 1
    }
  }

  none
}

pub fn Grid.move(self, sprite: Grid, from: Point, offset: Offset, gait: Gait) -> Moved {
  var moved = Moved { at: from, first_contact: @first_contact(sprite, from, offset) }
  for side in steps_of(offset) {
    if not @overlaps(sprite, beside(moved.at, side)) {
      moved.at = beside(moved.at, side)
    } else if side is :left | :right
        and @climbed(sprite, moved.at, side, gait) is some(top)
        and not @is_on_face(sprite, top, side, gait) {
      moved.at = top
    } else if side is :down and @slipped(sprite, moved.at, gait) is some(lower) {
      moved.at = lower
    } else if side is :left | :right {
      moved.blocked_x = true
    } else {
      moved.blocked_y = true
    }
  }

  moved
}

pub fn Grid.is_at_rest(self, sprite: Grid, at: Point, gait: Gait) -> Bool {
  @move(sprite, at, Offset { x: 0, y: 1 }, gait).at == at
}

// Returns where one step of a walk leads, or else the wall or the brink that's in its way.
fn Grid.stepped(self, sprite: Grid, at: Point, sign: Int, gait: Gait) -> (Point, Ending?) {
  next = Point { ..at, x: at.x + sign }
  if @overlaps(sprite, next) {
    moved = @move(sprite, at, Offset { x: sign, y: 0 }, gait)
    return (moved.at, if moved.blocked_x { :wall } else { none })
  }

  if @overlaps(sprite, beside(next, :down)) { return (next, none) }
  if @first_contact(sprite, next, Offset { x: 0, y: @height - next.y }) is some(landing)
      and @move(sprite, landing.at, Offset { x: -sign, y: 0 }, gait).at == at
      and @is_at_rest(sprite, landing.at, gait) {
    return (landing.at, none)
  }

  (next, :brink)
}

pub fn even_cost(height: Int) -> Int {
  (100.0 * F64(1 + height * height).sqrt()).round().to_int() else panic("a cost fits in an Int")
}

pub fn Grid.walk(
  self,
  sprite: Grid,
  from: Point,
  distance: Int,
  gait: Gait,
  options: WalkOptions,
) -> Walked {
  var at = from, left = distance.abs(), ending = Ending.done
  if not @is_at_rest(sprite, from, gait) { ending = :falling }
  while ending is :done and left >= 100 {
    (to, obstacle) = @stepped(sprite, at, distance.sign(), gait)
    if obstacle == :wall or obstacle == :brink and options.stop_at_brinks {
      ending = obstacle else ending
      break
    }

    cost = if options.even_pace { even_cost(to.y - at.y) } else { 100 }
    if cost > left { break }
    if obstacle == :brink { ending = :falling }
    (at, left) = (to, left - cost)
  }

  Walked { at, unspent: left * distance.sign(), ending }
}

// Lists every place within reach, with the one that a push-out likes best first.
pub fn places_near(from: Point, reach: Int) -> List<Point> {
  var places = List<Point>()
  for x in from.x - reach..=from.x + reach {
    for y in from.y - reach..=from.y + reach {
      if distance(from, Point { x, y }) <= reach { places.push(Point { x, y }) }
    }
  }

  places.sorted_by(place => (distance(from, place), place.y, place.x))
}

fn distance(a: Point, b: Point) -> Int { (a.x - b.x).abs() + (a.y - b.y).abs() }

// Returns the steps from `at` that bring it nearer to `goal`.
fn steps_toward(at: Point, goal: Point) -> List<Point> {
  Direction.all
    .map(side => beside(at, side))
    .filter(next => distance(next, goal) < distance(at, goal))
}

// Follows every shortest way of a body, and says whether any gets to `goal`. `own` is the ground
// that stops none of its pixels.
fn Grid.has_way(self, sprite: Grid, from: Point, goal: Point, own: Set<Point>) -> Bool {
  pixels = sprite.pixels_at(Point { x: 0, y: 0 })
  var ends = Set.of([from])

  // Each of these is a place of the body, and a pixel of it that could have dug all the way there.
  var diggers =
    Set.of(pixels.filter(pixel => @is_packed(plus(from, pixel))).map(pixel => (from, pixel)))
  for _ in 0..distance(from, goal) {
    var next_ends = Set<Point>(), next_diggers = Set<(Point, Point)>()
    for at in ends {
      for next in steps_toward(at, goal) {
        if pixels.all(pixel => {
          there = plus(next, pixel)
          not @is_solid(there.x, there.y) or own.has(there) or diggers.has((at, pixel))
        }) {
          next_ends.add(next)
        }
      }
    }

    for (at, pixel) in diggers {
      for next in steps_toward(at, goal) {
        if @is_packed(plus(next, pixel)) { next_diggers.add((next, pixel)) }
      }
    }

    if next_ends.is_empty() { return false }
    (ends, diggers) = (next_ends, next_diggers)
  }

  true
}

fn plus(a: Point, b: Point) -> Point { Point { x: a.x + b.x, y: a.y + b.y } }

// Says whether a pixel is ground, or is air that can't spread beyond 2 by 2 pixels.
pub fn Grid.is_packed(self, pixel: Point) -> Bool {
  if @is_solid(pixel.x, pixel.y) { return true }
  var air: List<Point> = [pixel], next = 0
  while air.get(next) is some(at) {
    for other in Direction.all.map(side => beside(at, side)) {
      if @is_solid(other.x, other.y) { continue }
      if air.any(it => (it.x - other.x).abs() > 1 or (it.y - other.y).abs() > 1) { return false }
      _ = air.push_unique(other)
    }

    next += 1
  }

  true
}

// Returns the ground in a body's rectangle that's joined to the ground it's in, even by corners.
fn Grid.bed(self, sprite: Grid, at: Point) -> Set<Point> {
  rectangle = Grid.of_pixels(sprite.width, sprite.height, (_, _) => true).pixels_at(at)
  var bed = Set.of(sprite.pixels_at(at).filter(pixel => @is_packed(pixel)))
  var rest = rectangle.filter(pixel => @is_packed(pixel))
  loop {
    count = rest.size
    for pixel in rest {
      if [-1, 0, 1].any(x => [-1, 0, 1].any(y => bed.has(Point {
        x: pixel.x + x,
        y: pixel.y + y,
      }))) {
        bed.add(pixel)
      }
    }

    rest.retain(pixel => not bed.has(pixel))
    if rest.size == count { return bed }
  }
}

fn Grid.pixels_at(self, at: Point) -> List<Point> {
  var pixels = List<Point>()
  for y in 0..@height {
    for x in 0..@width {
      if @is_solid(x, y) { pixels.push(Point { x: at.x + x, y: at.y + y }) }
    }
  }

  pixels
}

fn is_one_piece(pixels: [Point]) -> Bool {
  var piece = copy pixels.first_items(1), joined = Set.of(piece), next = 0
  all = Set.of(pixels)
  while piece.get(next) is some(pixel) {
    for other in Direction.all.map(side => beside(pixel, side)) {
      if all.has(other) and joined.add(other) { piece.push(other) }
    }

    next += 1
  }

  piece.size == pixels.size
}

fn Grid.can_push(self, sprite: Grid, from: Point, to: Point) -> Bool {
  (before, after) = (sprite.pixels_at(from), sprite.pixels_at(to))
  touches = after.any(pixel => {
    Direction.all
      .map(side => beside(pixel, side))
      .any(next => sprite.is_solid(next.x - from.x, next.y - from.y))
  })

  own = if touches and is_one_piece(before) { @bed(sprite, from) } else { Set.of(before) }
  @has_way(sprite, from, to, own)
}

pub fn Grid.push_out(self, sprite: Grid, from: Point, reach: Int) -> Point? {
  for to in places_near(from, reach) {
    if not @overlaps(sprite, to) and @can_push(sprite, from, to) { return to }
  }

  none
}

// Points away from the weighted center of the ground within 5 pixels.
pub fn Grid.normal_at(self, at: Point) -> Normal? {
  weights = [16, 15, 12, 8, 4, 1]
  var x = 0, y = 0
  for down in -5..=5 {
    for across in -5..=5 {
      if not @is_solid(at.x + across, at.y + down) { continue }
      x -= across * weights[across.abs()] * weights[down.abs()]
      y -= down * weights[across.abs()] * weights[down.abs()]
    }
  }

  if x == 0 and y == 0 { return none }
  length = F64(x * x + y * y).sqrt()
  Normal { x: F64(x) / length, y: F64(y) / length }
}

// Returns the pixels within 5 of `at`, with all of them solid but the air that's joined to it.
fn Grid.seen_from(self, at: Point) -> Grid {
  var seen = Grid.of_pixels(11, 11, (_, _) => true), pending: List<Point> = [Point { x: 5, y: 5 }]
  while pending.pop() is some(pixel) {
    if not seen.is_solid(pixel.x, pixel.y) { continue }
    if @is_solid(at.x + pixel.x - 5, at.y + pixel.y - 5) { continue }
    seen.cells[pixel.y * 11 + pixel.x] = false
    for side in Direction.all { pending.push(beside(pixel, side)) }
  }

  seen
}

pub fn Grid.surface(self, sprite: Grid, at: Point, side: Direction) -> Surface? {
  next = beside(at, side)
  var touched = List<Point>()
  for y in next.y..next.y + sprite.height {
    for x in next.x..next.x + sprite.width {
      if sprite.is_solid(x - next.x, y - next.y) and @is_solid(x, y) {
        touched.push(Point { x, y })
      }
    }
  }

  (sum_x, sum_y) = (touched.sum(pixel => pixel.x), touched.sum(pixel => pixel.y))
  pixel = try touched.min_by(it => {
    distance = (it.x * touched.size - sum_x).pow(2) + (it.y * touched.size - sum_y).pow(2)
    (distance, it.y, it.x)
  })

  (back_x, back_y) = (at.x - next.x, at.y - next.y)
  seen = @seen_from(Point { x: pixel.x + back_x, y: pixel.y + back_y })
  if seen.normal_at(Point { x: 5, y: 5 }) is some(normal)
      and normal.x * F64(back_x) + normal.y * F64(back_y) > 0.0 {
    return Surface { pixel, normal }
  }

  Surface { pixel, normal: Normal { x: F64(back_x), y: F64(back_y) } }
}
