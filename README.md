# pixelmask

Moves one-bit sprites through terrain that can be dug, exact to the pixel. It finds a body's first
contact, steps it up ledges, slides it along walls, and estimates which way the ground faces.

Add it to your program with `stet add PATH_TO_THIS_FOLDER games/pixelmask`.

```stet
import games/pixelmask { Gait, Mask, Offset, Point, Terrain }

fn main() {
  // A floor at y = 50, with a ledge 3 pixels high from x = 40 on. y grows downward.
  var terrain = Terrain.new(Mask.of_pixels(200, 60, (x, y) => y >= 50 or x >= 40 and y >= 47))
  hero = Mask.rectangle(6, 10)

  // Fall and run to the right. A mask is placed by its top left pixel.
  from = Point { x: 10, y: 35 }
  moved = terrain.move(hero, from, Offset { x: 50, y: 20 }, Gait { max_step: 4 }) catch _ {
    // Ground was added on top of the hero, so dig it out.
    _ = terrain.carve(hero, from)
    return
  }

  Console.print("at {moved.at.x}, {moved.at.y}")  // at 60, 37
  if terrain.surface(hero, moved.at, :down) is some(floor) {
    Console.print("on a slope of {floor.normal.slope_degrees()}")  // on a slope of 0
  }

  removed = terrain.carve(Mask.disc(12), Point { x: 70, y: 41 })
  Console.print("dug {removed} pixels")  // dug 56 pixels
}
```

demo/main.stet is a longer example that draws what happens. Build it with
`stet build demo/main.stet -o tmp/demo`, and run `tmp/demo`.

## Calls

A `Mask` is a sprite, a brush or the ground. Make one with `Mask.empty`, `rectangle`, `disc`,
`of_pixels` or `parse`, which reads rows of `#` and `.`. Read one with `is_solid`, `row_bits` (64
pixels at once, for drawing), `solid_count` or `picture`. `a.overlaps(b, at)` tests two sprites.

| `Terrain` | What it does |
|-|-|
| `new(mask)`, `ground` | Makes a terrain, and reads its pixels. Everything beyond its edges is empty. |
| `carve(brush, at)`, `fill(brush, at)` | Removes or adds ground, and returns how many pixels changed. |
| `overlaps(sprite, at)` | Says whether the sprite would be in the ground. |
| `first_contact(sprite, from, offset)` | Follows a straight line. Returns the last clear place and the side that was blocked, or none. |
| `move(sprite, from, offset, gait)` | Slides, climbs and slips. Returns where the body ends, its first contact, and which axes were blocked. |
| `surface(sprite, at, side)` | Returns the pixel that the body touches on that side and the normal there, or none. With `:down`, it says whether a body is standing. |
| `normal_at(point)` | Estimates the normal from the ground within 5 pixels. |

`first_contact`, `move` and `surface` fail with `Buried` if the body is already in the ground. They
only read the terrain, and bodies don't block each other.

Places are whole pixels, so keep any fraction of a move for the next frame. A move goes at most 2^31
pixels along each axis, and starts within 2^62 of the origin. Anything more panics.

## How a body moves

A move is cut into steps of one pixel, none of them diagonal. If a step is blocked:

- **It climbs,** if the step is sideways and the body is standing. `Gait.max_step` is the highest
  ledge, and is 0 unless you set it. `Gait.max_grade` is the steepest slope, as a percentage, and is
  100 (45 degrees) unless you set it. A ledge counts as a cliff unless the body could go on until its
  average slope is within `max_grade`, without rising more than `max_step` in all. So at 100, a ledge
  3 pixels high needs 3 pixels of room on top.
- **It slips** one pixel outward and down, if the step is downward, the body can't climb what's on one
  side of it, and the ground on the other drops more steeply than `max_grade`.
- **Otherwise it slides.** That step is left out, and the rest are still taken.

## Speed

An overlap test takes 64 pixels of a row at a time, and four rows to a vector. Summaries at 1/8, 1/64
and smaller scales let a body leap over open space, so a move's time depends on the ground that it
passes, and not on its speed.

bench/main.stet has 10,000 bodies of up to 14 by 28 pixels, in caves of 4096 by 2048, with 200 edits
in each frame. On one core of a server's Xeon, a frame takes about 2.5 ms.

| Call | Time |
|-|-:|
| `move`, walking or falling | 250 ns |
| `carve` or `fill`, with a disc 24 across | 150 ns |
| `surface` | 220 ns |
| `first_contact`, at up to 2^31 pixels a move | 1,200 ns |

## What's checked

**Proved:** only three operations on words, for every input. They read 64 pixels across two words,
select a run of columns, and reduce a word to a bit for each 8 pixels.

**Tested, and not proved:**

- A body that starts clear ends clear, and no speed takes it through a wall one pixel thick, even a
  diagonal one.
- Carving and filling report exactly how many pixels changed, and the summaries keep up.
- Overlaps, edits, contacts and moves agree with tests/plain.tests, a slow version that looks at one
  pixel at a time, on random terrain.
- A body climbs no ledge above `max_step`, and the fastest moves finish.
- A normal faces the body. In shots at a straight surface from 360 directions, it's within 6 degrees
  of the true one, or 12 for a wall one pixel thick.

test/full_size.stet checks the first two of these on 5,000 bodies in rooms with thin, upright walls,
in a terrain of 112 million pixels.

**Checked as it runs:** the limits above, and any index or sum that the compiler hasn't proved safe.
