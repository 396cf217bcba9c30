# pixelmask

pixelmask handles collisions for side-view games in which the ground can be dug away and built up. It
moves a body through that ground, exact to the pixel and at any speed. It steps the body up ledges,
slides it along walls, walks it over hills and pushes it out when it's buried, and it estimates the
ground's *normal*, which is the way that it faces. It's quick enough to move tens of thousands of bodies
in each frame.

A first use needs only the next three sections. After them come what's proved and what's only tested,
the exact rules and their limits, the measured speed, and a guide to the source.

## A first program

Add the package to your program with `stet add PATH_TO_THIS_FOLDER games/pixelmask`.

A `Mask` is a picture in which each pixel is solid or empty. It serves as a sprite, as a brush to dig
with, and as the ground of a `Terrain`. A *body* is a sprite at some place. It's *clear* if none of its
solid pixels is on solid ground, and *buried* otherwise. Your game keeps each body's place, and the
terrain tells you where the body can go.

```stet
import games/pixelmask { Gait, Mask, Offset, Point, Terrain }

fn main() {
  // A floor at y = 50, with a ledge 3 pixels high from x = 40 on. y grows downward.
  var terrain = Terrain.new(Mask.of_pixels(200, 60, (x, y) => y >= 50 or x >= 40 and y >= 47))
  hero = Mask.rectangle(6, 10)

  // A brick lands on the hero's feet. A mask is placed by its top left pixel.
  buried = Point { x: 10, y: 40 }
  _ = terrain.fill(Mask.rectangle(8, 2), Point { x: 9, y: 48 })

  // A buried body can't move, so shove it clear by up to 8 pixels. One that's clear stays put.
  from = terrain.push_out(hero, buried, 8) else {
    Console.print("crushed")
    return
  }

  Console.print("pushed to {from.x}, {from.y}")  // pushed to 10, 38

  // Fall and run to the right.
  moved = terrain.move(hero, from, Offset { x: 50, y: 20 }, Gait { max_step: 4 })
  Console.print("at {moved.at.x}, {moved.at.y}")  // at 60, 37
  if terrain.surface(hero, moved.at, :down) is some(floor) {
    Console.print("on a slope of {floor.normal.slope_degrees()}")  // on a slope of 0
  }

  removed = terrain.carve(Mask.disc(12), Point { x: 70, y: 41 })
  Console.print("dug {removed} pixels")  // dug 56 pixels
}
```

demo/main.stet is a longer example that draws what happens. Build it with
`stet build demo/main.stet -o tmp/demo`, and run `tmp/demo`.

## Calls

Make a `Mask` with `Mask.empty`, `rectangle`, `disc`, `of_pixels` or `parse`, which reads rows of `#`
and `.`. Read one with `is_solid`, `row_bits` (64 pixels at once, for drawing), `solid_count` or
`picture`. `a.overlaps(b, at)` tests two sprites. Make each sprite once and keep it, since making it
does some work that speeds up its moves.

| `Terrain` | What it does |
|-|-|
| `new(mask)`, `ground` | Makes a terrain, and reads its pixels. Everything beyond its edges is empty. |
| `carve(brush, at)`, `fill(brush, at)` | Removes or adds ground, and returns how many pixels changed. |
| `overlaps(sprite, at)` | Says whether the sprite would be in the ground. |
| `first_contact(sprite, from, offset)` | Follows a straight line. Returns the last clear place and the side that was blocked, or none. |
| `move(sprite, from, offset, gait)` | Slides, climbs and slips. Returns where the body ends, its first contact, and which axes were blocked. |
| `walk(sprite, from, distance, gait, options)` | Follows the ground, uphill and down. Returns where the body ends, the distance `unspent`, and an `ending`. |
| `push_out(sprite, from, reach)` | Shoves a buried body clear by the shortest push, of at most `reach` pixels. Returns where it ends, or none. |
| `surface(sprite, at, side)` | Returns the pixel that the body touches on that side and the normal there, or none. With `:down`, it says whether a body is standing. |
| `normal_at(point)` | Estimates the normal from all the ground within 5 pixels. That can be far off beside a thin wall, so use `surface` there. |

`first_contact`, `move`, `walk` and `surface` fail with `Buried` if the body is already in the ground.
They and `push_out` only read the terrain, and bodies don't block each other.

A `Gait` says what a body can climb. `max_step` is the most that it rises in one step, and is 0 unless
you set it, so by default a body climbs nothing. `max_grade` is the steepest slope, as a percentage,
and is 100 (45 degrees) unless you set it.

Places are whole pixels, so keep any fraction of a move for the next frame. A walk's distance is
sideways, in hundredths of a pixel, and negative for left. It returns any fraction as `unspent`.

A move or a walk goes at most 2^31 pixels along each axis, and starts within 2^62 of the origin. A
push-out starts within the same limit, and its reach is 0 to 64. Anything more panics.

## A platformer's frame

Use `walk` while a body is on the ground, and add its `unspent` to the next frame's distance. If the
walk ends `:falling`, carry on with `move`. This frame walks, falls, lands and jumps. It's from
demo/platformer.stet, which has the rest of the program.

```stet
const sprite = Mask.rectangle(4, 6)
const gait = Gait { max_step: 4 }

// `carry` is in hundredths of a pixel, and `speed_y` is in pixels a frame.
data Hero { at: Point, carry: Int = 0, speed_y: Int = 0 }

// `speed_x` is in hundredths of a pixel a frame.
fn Hero.frame(edit self, terrain: Terrain, speed_x: Int, wants_to_jump: Bool) {
  @carry += speed_x

  // Walk, unless the hero is on the way up. In the air, a walk just says that it's falling.
  if @speed_y >= 0 {
    walked = terrain.walk(sprite, @at, @carry, gait)
    if walked.at != @at { @speed_y = 0 }  // It was at rest, even if it then walked off a ledge.
    (@at, @carry) = (walked.at, walked.unspent)
    if walked.ending is :wall | :brink { @carry = 0 }  // Or it would pile up.
    if walked.ending is not :falling {
      @speed_y = if wants_to_jump { -6 } else { 0 }  // It's on the ground, so it may jump.
      return
    }
  }

  // Fly. A fall keeps its speed until a walk finds it at rest, or it would bounce down hills.
  @speed_y += 1
  moved = terrain.move(sprite, @at, Offset { x: @carry / 100, y: @speed_y }, gait)
  (@at, @carry) = (moved.at, @carry % 100)
  if moved.blocked_y and @speed_y < 0 { @speed_y = 0 }  // It hit a ceiling.
}
```

## What's proved

Stet's prover has checked these for every terrain, sprite, gait and speed. The files in brackets say
exactly what they mean.

- **A body that starts clear ends clear.** `move`, `walk`, `first_contact` and `surface` fail with
  `Buried` exactly when it doesn't start clear.
- **No speed takes a body through a wall.** If ground seals a room, no `move`, `walk` or
  `first_contact` takes any pixel of a sprite into it or out of it. That holds even for a wall that's
  one pixel thick, or whose pixels touch only at their corners (spec/walls.stet). Other walls hold too,
  since by the next three rules a body goes a pixel at a time, and never into the ground.
- **`first_contact` finds the first blocked step** of the straight line, and returns none only if
  every place on that line is clear (spec/track.stet). The same goes for a move's `first_contact`.
- **`move` gives the answer of taking one step at a time,** by the rules in "How a body moves"
  (spec/moving.stet). So it goes the whole way unless it meets ground, and climbs at most `max_step` for
  each step sideways. The model takes its numbers for a steep face from the code, so those are only
  tested.
- **`walk` gives the answer of the rules in "How a body walks",** with the exact cost of every step
  (spec/walking.stet). So a body that starts at rest and stops at brinks never ends falling.
- **A walk leaves a body at rest just when it doesn't end falling.** Then, on the same ground and with
  the same gait and options, walking back by the distance spent returns it to where it began
  (laws/walking.stet).
- **A walk can be split in two** in the same direction. If what's left is carried over, the place, the
  distance unspent and the ending are all the same (laws/walking.stet).
- **A body that's pushed out ends clear and within the reach,** and one that's already clear isn't
  moved.
- **`push_out` gives the answer of the rules in "How a body is pushed out",** and none only if they
  allow no push within the reach (spec/burial.stet). That a sprite which is in one piece is always
  found to be is only tested.
- **A push-out takes no part of a body through a wall,** but that's proved only for the wall of a
  sealed room, which the body doesn't start in (spec/walls.stet). For the body's buried pixels, the
  wall must also touch no other ground, such as the sand that buries them, and no bubble.
- **Nor does it squeeze a body through a hole.** The part of a body that starts in the open could have
  got past any wall a pixel at a time, without a detour beyond the ends of the push. So could the whole
  body, if the wall touches no other ground and no bubble (spec/walls.stet). That's only tested for a
  wall that reaches inside the sprite's rectangle.
- **A bubble never makes a push longer, or turns it into none,** compared with the ground that would
  fill it (laws/pushing.stet).
- **`carve` and `fill` change just the pixels under the brush,** leave those empty or solid, and
  return exactly how many changed.
- **`overlaps`, `is_solid` and `solid_count` are exact,** and `surface` finds ground exactly when a
  step toward that side is blocked.
- **Every call ends, and none panics** if its arguments are within the limits in "Calls". That leaves
  out running out of memory, and the function that you give `of_pixels`.

## What's only tested

- `of_pixels`, `rectangle`, `disc` and `parse` make the picture that you asked for, and
  `picture` and `row_bits` read it back. The proofs start from the pixels that a mask has.
- Which pixel `surface` picks is only tested, and so is every normal. The normal from `surface` faces
  the body. On a straight surface it's within 21 degrees of the true one at every thickness from one
  pixel up, and within 10 on deep ground.
- The fastest moves and the longest walks end soon. The proof only says that they end.
- The rules for climbing add up to what a gait promises. A body walks up a straight slope just when
  it's within `max_grade`, and a box never gets up a ledge that's higher than `max_step`.
- So do the rules for slipping. A falling body slips down a straight slope that's too steep, and stays
  on one that it can walk up.
- The platformer's frame lands and stays on the ground while it runs down a hill, and starts each fall
  afresh.
- Overlaps, edits, contacts, moves, walks, push-outs, surfaces and normals agree with
  tests/plain.tests, a slow version that looks at one pixel at a time, on random terrain. It's written
  apart from the proofs' own definitions, so it checks those too.

test/full_size.stet checks the rules on clear bodies, walls and counts on 5,000 bodies, in a terrain of
112 million pixels, pushes out those that get buried, and walks a million pixels there and back.
test/boards.stet compares the quick way with the general one (see "Speed"), on 200,000 moves and as
many walks and shots.

Some limits are checked as the program runs. A call panics if a move, a walk, a `first_contact` or a
push-out starts more than 2^62 from the origin, if any of the first three goes more than 2^31 pixels
along an axis, if a mask's size, a gait or a reach is outside its type's range, or if `Point.toward`
would leave the range of an Int.

`stet add` reports some unproved guards and loops, and says that the claims may rule them out.
`stet prove` fails unless they do, because of the `must` lines in pixelmask.stet and a
`claim never panics` on each of the two counters that those leave out. The one call of `panic` is
`parse` refusing a picture of more than 2^31 pixels along a side.

## How a body moves

A move is cut into steps of one pixel, none of them diagonal. If a step is blocked, the body climbs or
slips if it can. Otherwise it *slides*, which means that the step is left out and the rest are still
taken.

### Climbing

A body climbs if the blocked step is sideways and it's standing on something.

- It rises by at most `max_step` in one step. A slope is made of ledges, so one of over 100 needs a
  `max_step` of 2 or more.
- A ledge counts as a cliff unless the body could go on until its average slope is within `max_grade`.
  Until then it may rise by `max_step` in all, or by as much as a slope of `max_grade` would, rounded up
  to a whole pixel. So at 100, a ledge 3 pixels high needs 3 pixels of room on top.
- It never climbs onto a steep face, however high its `max_step`.
- Both limits are on the body's own path. For a box, `max_step` is the highest ledge. A round or pointed
  body rolls up higher ones, so a disc 24 wide with a `max_step` of 1 gets up 7 pixels.

### Slipping

If the blocked step is downward, a body slips one pixel outward and down in two cases. One is a narrow
shelf, where it can't climb what's on one side of it, and the next column on the other drops more
steeply than `max_grade`. The other is a steep face. On a straight slope, they add up to this:

| The slope | A body that falls on it |
|-|-|
| The body can walk up it. | It stays where it lands. |
| It's under 100, so it has level places. | It's held, whatever its gait. |
| It's 100 or more, and at least 25 above `max_grade`. By default that's 125, or 51 degrees. | It slips, and only rests within 8 columns of the ends. |
| It's any other slope. | It may be held, on a ledge that neither rule takes it off. |

### Steep faces

To tell whether a body is on a steep face, follow the path that it would take over 10 columns. Here a
ledge or a drop is *sheer* if its height is more than `max_step`, and also more than 1 + `max_grade` /
100. With a `max_step` of 4 and the default `max_grade`, that's 5 pixels or more.

1. Follow it downhill for 4 columns, and stop early before a sheer drop. If it's blocked or stays level
   in one of those columns, this isn't a face.
2. Go back to the body, and follow it uphill until there are 10 columns in all. If one of those has no
   ledge that the body has headroom to step up, or has a sheer one, this isn't a face.
3. Take each stretch of that path that includes the body's own place. It's a face if every one of them
   rises by as much as a slope of `max_grade` + 25 would, rounded down to a whole pixel.

With the default `max_grade` of 100, the last test asks for this:

| Columns in the stretch | 1 | 2 | 3 | 4 | 5 | 6 | 7 | 8 | 9 | 10 |
|-|-:|-:|-:|-:|-:|-:|-:|-:|-:|-:|
| Least rise in pixels | 1 | 2 | 3 | 5 | 6 | 7 | 8 | 10 | 11 | 12 |

A slope of 125 has ledges of 1, 1, 1 and 2 pixels in turn. Every stretch of it passes, so it's a face. A
slope of 110 rises only 11 pixels in 10 columns, so it isn't.

## How a body walks

A body is *at rest* if a move of one pixel straight down would leave it where it is. One that isn't
takes no step, and is `:falling`. Otherwise it goes a column at a time, while at least 100 is left of
its distance:

- **If the step is blocked, it climbs** as a move of one pixel would. If it can't, the walk ends at a
  `:wall`.
- **If the step has ground right under it,** the body takes it.
- **It steps down** to where it would land, if it wouldn't slip there, and a level move of one pixel
  back would return it to where it is now. So with a `max_step` of 0, it steps down nothing.
- **Anything else is a brink.** With `WalkOptions { stop_at_brinks: true }`, the walk ends there, at a
  `:brink`. Otherwise the body takes the step without dropping, and ends `:falling`.

A step that's taken costs 100. With `WalkOptions { even_pace: true }`, one that rises or drops by h
pixels costs 100 times the square root of 1 + h × h, to the nearest whole number: 141, 224, 316, 412
and so on. The step over a brink is level, so it always costs 100. When what's left won't pay for
another step, the walk is `:done`.

## How a body is pushed out

A push may go in any direction, and its length is its pixels sideways plus its pixels up or down.
`push_out` takes the shortest that leaves the body clear. Of those that are equally short, it takes the
one that ends highest, and then farthest left. The body may end in the air, and one that's already
clear stays where it is. If no push within the reach will do, it returns none, and your game decides
whether the body is crushed.

**A push that would go through a wall is passed over,** and so is one through a hole that's too small
for the body. So a body between a brick and a thin wall goes over the brick, or gets none. The whole
body needs a way to its new place that's no longer than the push, in steps of one pixel:

- **A buried pixel may dig on** until it comes out. It digs through *bubbles* too, and one that starts
  in a bubble counts as buried. A bubble is a sealed pocket of air that fits in 2 by 2 pixels. Anything
  longer or taller is open air.
- **Once a pixel is in the open,** the only ground that it may enter is what the body started in. So
  even a speck in the open can block a push.
- **A body in one piece that ends touching or overlapping where it was** may also pass any ground inside
  its sprite's rectangle that's joined to what it started in. Ground is joined even at corners, but a
  sprite's pixels aren't.

So a wall that's built through a body lets it out on either side. And sand that touches a floor, a wall
or a ceiling is one mass with it, so a body that's wholly buried may leave that way, if it's within
reach and is the shortest. "What's proved" says which walls are proved to hold.

## Limits

- **A sprite in pieces can end astride a floor.** If only its feet are buried in a thin floor, and
  they're a separate piece, a push-out may put them under it and leave the rest above.
- **A hole lets a body out if all of it that's in the open fits,** and the sand around the rest touches
  the wall. So a body that's buried to the neck can leave by a hole at the height of its head.
- **A low roof ahead can stop a climb.** A climb looks ahead at the height of the ledge until its slope
  evens out, and gives up at a roof that the body would really have passed under. With a `max_grade` of
  30, a pebble 3 pixels high is a wall if a low passage starts 8 pixels beyond it.
- **A wall atop a slope can make a brink.** The last ledges before the wall have no room to even out,
  so a body can't climb them, and a walk won't step down them. A guard with `stop_at_brinks` that's
  dropped there is trapped, even on a slope of 20 with a `max_grade` of 30.
- **Nearby ground tilts a normal,** since that's taken from everything within 5 pixels of one pixel. A
  level floor beside a wall reads as 20 to 45 degrees. A pit that a body stands across tilts it too,
  and in a narrow crack it can be 70 degrees off.

## Speed

An overlap test takes 32 pixels of a row to a word, and 16 rows at a time in vectors. The terrain keeps
coarse copies of the ground, at 1/8, 1/64 and smaller scales, which let a body leap over open space. So
a move's time depends on the ground that it passes, and not on its speed. But on a slope that's too
steep, each step looks ahead until it has risen by `max_step`. So if you set that to hundreds, raise
`max_grade` too.

The package has two ways to move a body, which give the same answers. The *quick way* is for sprites of
up to 24 by 48 pixels. One pass finds every place nearby where such a sprite would be in the ground, and
after that a step only has to read a bit. It's used for a `walk`, a `move` of up to 31 pixels along each
axis, and a `first_contact` of up to 4,096. Anything larger takes the *general way*, a step at a time.

The times below are the best of four or five runs, on one core of a server's Xeon. They can be half as
long again when it's busy.

bench/digging.stet plays a game in a terrain of 8,192 by 4,096 pixels. A frame takes about 6.9 ms, and
the whole program needs 6 MB. The times include the game's own work.

| In each frame | Time for each |
|-|-:|
| 20,000 walkers of up to 24 by 40 pixels `move` | 160 ns |
| The `surface` under each of them | 95 ns |
| 10,000 bits of debris `move` by up to 20 pixels | 80 ns |
| 2,000 shots find their `first_contact` within 2,000 pixels, and its `surface` | 350 ns |
| 400 brushes of up to 64 pixels `carve` or `fill` | 270 ns |

bench/walking.stet times a walk of 1 to 4 pixels with a `max_step` of 4, and from the same places, a
`move` and the `surface` under it. Even pace adds up to 25 ns.

| `walk`, and `move` with `surface` | Box, 4 by 6 | Disc, 16 | Box, 24 by 40 | Box, 40 by 60 |
|-|-:|-:|-:|-:|
| Level ground | 50 and 150 ns | 55 and 155 ns | 85 and 180 ns | 150 and 515 ns |
| 30 degrees | 80 and 135 ns | 90 and 160 ns | 120 and 185 ns | 375 and 420 ns |
| 45 degrees | 90 and 135 ns | 105 and 170 ns | 135 and 185 ns | 535 and 455 ns |
| Craters and rubble | 90 and 165 ns | 110 and 190 ns | 120 and 190 ns | 325 and 450 ns |

A walk's time grows with the columns that it crosses. A step down checks the climb back, so it costs
about as much as that climb, and a brink is searched as far down as `max_step`. With steps of 8 pixels
in every column, a walk takes 1 to 3 times as long as the move and its `surface`.

A body on a steep face goes a step at a time, and follows the face for 10 columns at each slip. So a
fall of 8 pixels down a slope of 125 or 150 takes 4 µs for the smallest of those boxes, and 7 µs for the
largest.

bench/pushing.stet times a push-out, in the same place each time.

| `push_out` | Box, 4 by 6 | Disc, 16 | Box, 24 by 40 | Box, 40 by 60 |
|-|-:|-:|-:|-:|
| Already clear | 10 ns | 10 ns | 10 ns | 20 ns |
| Out of 1 pixel of sand | 120 ns | 120 ns | 230 ns | 510 ns |
| Out of 5 pixels of sand | 0.6 µs | 0.6 µs | 0.9 µs | 1.6 µs |
| The same, with 2% of it bubbles | 0.8 µs | 0.8 µs | 1.1 µs | 1.9 µs |
| None, in solid rock, with a reach of 8 | 1.2 µs | 1.2 µs | 1.5 µs | 1.7 µs |
| The same, with a reach of 64 | 65 µs | 65 µs | 75 µs | 85 µs |
| None, between thin walls, with a reach of 64 | 0.4 ms | 0.3 ms | 0.6 ms | 1.4 ms |

A push-out tries the nearest places first, so its time grows with the square of the push, or of the
reach if there's no way out. Looking for walls also grows with the sprite's area, and takes up to four
times as long in sand that's full of bubbles. At worst, with a reach of 64, that took 19 ms for a sprite
of 150 by 150, and 0.8 s for one of 1,000 by 1,000.

bench/main.stet is a smaller game, and bench/unusual.stet times tiny, huge and very fast things. To
run one, use `stet build bench/digging.stet -o tmp/bench`, and then `tmp/bench`.

## Where things are

Users import only pixelmask.stet, which lists the public types. geometry.stet, mask.stet and
terrain.stet define the main ones, and the rest of the source is in folders.

| Folder | What it holds |
|-|-|
| mask/ | These are a mask's methods, with a file for each job, and the bands and bit tricks that they use. |
| terrain/ | The public calls are here with their claims, along with the gait, normals and the ground's coarse copies. |
| general/ | This is the general way, which works for any sprite and speed. |
| quick/ | This is the quick way, for small sprites. |
| pushing/ | This decides whether a push goes through a wall. Start at wall_check.stet. |
| spec/ | The spec models say what each answer should be, with no shortcuts. They never run. |
| laws/ | These prove the rules that compare several calls. They never run. |
| tests/ | The tests use only the public calls, with a file for each subject. fixtures.tests and scenes.tests have their helpers, and plain.tests is the slow version. |
| test/ | These are larger programs, which `stet test --scripts` runs. |
| demo/, bench/ | These are the examples and the benchmarks. |

A job has the same file name wherever it appears. So a walk starts in terrain/walking.stet, runs in
general/walking.stet or quick/walking.stet, and is proved to match spec/walking.stet. A rule for
climbing or slipping is in the climbing.stet of each way, in spec/moving.stet and in tests/plain.tests.
Keep the last two apart from the code that they check.

Each folder's lemmas are in its own proofs/, and the top one holds what the prover has saved. A private
module's tests are beside it. Before you commit, run `stet prove --thorough` and
`stet test --thorough --scripts`. NOTES.md lists the rules that must always hold.

The source uses these words:

- A *strip* is a column of a mask that's 32 pixels wide, and a *band* is 32 by 16 pixels.
- A *tile* is 8 by 8 pixels. The *summary* is the ground's coarse copies, with a pixel for each tile.
- A *stamp* is a small sprite, stored as *strokes* that draw its horizontal runs of pixels.
- A *board* is a small map, made from a stamp, of the places where a body would be in the ground.
- A *line* cuts a move into steps, one at a time. A *route* holds a short move's steps in one word, and
  a *ray* works out a shot's steps for 16 rows at once.
- A *survey* is a map of the pushes that a buried body has a way for. The body's *bed* is its own
  pixels, and the ground in its rectangle that's joined to the ground that it's in.

The proofs rest on lemmas that the summary matches the ground after every edit, that a sprite's strokes
are its pixels, that a board marks just the blocked places, that a ray's rounding never changes a step,
and that a shot skips only clear places.
