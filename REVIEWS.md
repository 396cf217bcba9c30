# Reviews

Bugs 1 to 5 and the gaps below have been dealt with. Each is either fixed, or is in README.md as a rule
or a limit.

## 2027-01-07, at 0f9d8cd

Tried through a caller that isn't committed. Each terrain below is `Mask.of_pixels(100, 100, …)` with
the given rule, and the body is `Mask.rectangle(4, 6)` unless it says otherwise.

These showed no fault: README's first example; its frame, for 600 frames in each of 3,000 terrains that
were being dug; 3,000 straight slopes, up and back; the fastest moves and longest walks over 4,000 by
2,000 pixels of noise, cliffs and diagonals (4 ms at worst); the pixel that `surface` picks, against a
separate model, in 160,000 cases; carving and filling twice, and with the ground as its own brush;
discs, `parse`, `picture` and `row_bits` at their edges; and push-outs of sprites up to 1,000 by 1,000.

### Bug 1: a push-out takes a whole body through a wall that has a hole of one pixel

- **Input:** the ground is `y >= 20 or x == 9 and y != 14 or x >= 11 and y >= 5`. That's a floor, a thin
  wall with one pixel missing, and a brick on the body. Call `push_out` at (10, 14) with a reach of 10.
- **Right answer:** none, and (10, -1), on top of the brick, from a reach of 15. Those are its answers
  when the wall has no hole, and the body doesn't fit through the hole. NOTES.md's rule 2 says that a
  push-out takes no body through a wall, and README.md says that such a body "goes over the brick, or
  gets none". README's rule that every pixel has a way does allow this push, so the two disagree.
- **It did:** return (5, 9), on the far side of the wall, at every reach from 10 to 64.

It happens to larger boxes too (6 by 10, and 16 by 16), and to floors and thick walls:

| Ground | From | Reach | It returned | With no hole |
|-|-|-:|-|-|
| `y <= 13 or y == 19 or y == 20 and x != 51` | (48, 14) | 10 | (51, 21), under the floor | none |
| `y >= 50 or 30 <= x <= 39 and y != 44 or x >= 41` | (40, 44) | 19 | (26, 39), past 10 pixels of rock | none |

### Bug 2: the normal of a thin, straight bridge can be far off

- **Input:** the ground is `800 <= 20 * y - x < 830`, a straight bridge that slopes by 2.9 degrees and is
  a pixel and a half thick, so 1 pixel in some columns and 2 in others. Call `surface` at (21, 36), `:down`.
- **Right answer:** a normal within 10 degrees of the true one, or 21 at most. README.md gave those
  bounds for any straight surface, and for a wall one pixel thick. With 820 or 840 in place of 830, the
  error is under 6 degrees.
- **It did:** give a slope of 37.5 degrees. It's over 21 degrees off at 18 of the 75 places that I
  tried along the bridge.

Over all angles, the worst error was 79 degrees at that thickness, 15 at 2 pixels, 13 at 3, and under 10
from 5 on.

### For the owner to decide

These follow README.md's rules for a push-out, and could still hurt a player.

1. **One bubble of air can crush a body** (open question 1). In `y >= 12`, a body at (48, 14) is pushed
   up to (48, 6) with a reach of 8. With the one pixel (49, 16) empty, it gets none at every reach up
   to 64. Under 8 pixels of sand and with a reach of 16, 23% of 2,000 bodies got none when 1% of the
   sand's pixels were empty, and 72% when 5% were.
2. **A body that's wholly buried leaves through a floor or a wall** (open question 2, which names only
   floors). In `y >= 20 or x == 9 or 10 <= x <= 19 and y >= 10`, where sand is heaped against a thin
   wall, a body at (10, 14) ends beyond the wall, at (5, 14), with a reach of 5. In `12 <= y <= 20`, it
   ends under the floor, at (10, 21), with a reach of 7.
3. **A sprite in several pieces can end astride a floor.** In `y <= 13 or 19 <= y <= 20`, the sprite
   `"####\n####\n####\n....\n....\n#..#"` at (48, 14) has only its feet buried. A reach of 2 takes it to
   (48, 16), with its feet under the floor and the rest above.

## 2027-01-07, at ec75c7c

This looked where the review above didn't: at slipping, at climbs near a roof or a wall, at normals in
tight places, and at other builds. It didn't retry that review's findings, and no code has changed
since. The terrain and the body are as above, and the gait is `Gait { max_step: 4 }`, unless it says
otherwise.

These showed no fault: `stet add` into a new program; all 138 tests as JavaScript and as Wasm; a search
for a move that climbs and slips in a circle, in 72 million fast moves through small, noisy terrains;
the longest moves and walks over 8,192 columns of rubble, with `max_grade` from 1 to 2^31 and
`max_step` up to 16 (3 ms at worst); a terrain of 70,000 by 70,000, with one carve of 4.9 billion
pixels; moves in several tasks at once; and carving a copy of a terrain.

### Bug 3: a falling body sticks to a slope of up to twice its `max_grade`

- **Input:** the ground is `2 * y + 3 * x >= 200`, a straight slope of 150, and `max_grade` is the
  default of 100. Call `move` from (30, 0) by (0, 1000).
- **Right answer:** it slips all the way down, as it does with `4 * x` in place of `3 * x`. The comment
  on `move` says that a falling body "slips down the slopes that are steeper" than its gait allows.
  README.md says that it slips where it can't climb one side and the other "drops more steeply than
  `max_grade`", though that can be read as being about one pixel, as the claims are.
- **It did:** stop where it landed, at (30, 45). There `walk` finds it at rest, with a `:wall` uphill and
  a `:brink` just downhill, and `surface` gives 58 degrees. A dot, a disc and a large box stick too.

I dropped 100 bodies on each slope. All of them came to rest partway down these:

| `max_grade` | Slopes that held every body | The first that held none |
|-:|-|-:|
| 30 | 40, 50, 70, 90 | 100 |
| 100 | 110, 150, 173, 190, 199 | 200 |
| 200 | 250, 290 | 300 |

So a player can scale a cliff that the gait forbids. With README's frame, a `speed_x` of 250 and jump
held down, the hero gets up 500 pixels of a 60-degree cliff in 340 frames.

### Bug 4: a roof that a body would never touch stops it at a pebble

- **Input:** the ground is `y >= 20 or x == 50 and y >= 17 or x >= 58 and y <= 13`. That's a level floor,
  a pebble 3 pixels high, and farther on a passage that the body fits. Call `walk` from (40, 14) for
  3000, with a `max_step` of 4 and a `max_grade` of 30.
- **Right answer:** `:done` at (70, 14). That's its answer without the roof, and no place on that path
  overlaps the roof: the body is back on the floor at (51, 14). README.md says that a ledge isn't a cliff
  if "the body could go on until its average slope is within `max_grade`", and by then that slope is 0.
  README's example of "room on top" doesn't warn of this, since the pebble has open sky over it.
- **It did:** end at a `:wall` at (46, 14), before the pebble. A `move` by (30, 30) stops there too.

A narrow body meets it with the default `max_grade`. In
`y >= 20 or x == 50 and y >= 16 or x >= 53 and y <= 13`, the same walk stops a box of 2 by 6 at (48, 14).
It's rare in tunnels dug with a disc, where a `max_grade` of 30 to 100 stopped 1 body in 1,068.

### Bug 5: README's frame can keep a fall's speed after the hero has landed

- **Input:** the terrain is 100 by 400, and the ground is `y >= 390 or y == 200 and x < 60`. Start the
  hero at (8, 0), and run the frame with a `speed_x` of 250. Frame 20 lands it on the ledge, at (58, 194).
- **Right answer:** frame 21 walks off the ledge and drops 1 pixel. The frame's comment says that a fall
  keeps its speed "until a walk finds it at rest", and this walk does, and takes two steps. A hero that
  starts at (7, 0) drops 1 pixel as it leaves the ledge.
- **It did:** drop 21 pixels in that frame, to (60, 215), as if it had never landed.

This is in README.md and demo/platformer.stet, which callers will copy, and not in the library itself.

### For the owner to decide

These are gaps that NOTES.md or README.md names. Each goes further than its words suggest.

4. **A guard can be trapped on a smooth, gentle slope below a wall.** NOTES.md says that a body can stop
   short of the wall, on a slope that's "only just within `max_grade`". It also can't walk down from
   there, and the slope can be well within the limit. In `y >= 60 - x / 5 or x >= 53`, a slope of 20,
   with a `max_grade` of 30, a body that's dropped at (49, 44) meets a `:brink` at (47, 44), where the
   ground drops 1 pixel. With `stop_at_brinks` it never leaves those three columns. Without the wall it
   walks down. Of 100 places for the wall, 40 made such a brink, and 96 did on a slope of 173 with a
   `max_grade` of 173. None did on slopes of 99 and 100 with the default `max_grade`.
5. **Other ground nearby tilts a normal by far more than 10 degrees,** so a game that judges footing by
   `slope_degrees` is misled. README.md names only the pit.
   - On a level floor against a wall, `surface` with `:down` gives 20 degrees for the box. The demo's
     miner gets 45 with the wall on its left, and 20 with it on its right.
   - A box of 16 by 16 that stands level across a pit gets up to 17 degrees if the pit is 2 pixels wide,
     and 33 if it's 4.
   - In a straight crack through deep rock, a dot's worst error is 70 degrees if the crack is 2 pixels
     wide, 20 if it's 3, 12 if it's 4, and under 10 from 5 on. In `not (200 <= 10 * y - 9 * x < 220)`,
     which slopes by 42 degrees, a dot at (20, 39) is told that the floor is level.
