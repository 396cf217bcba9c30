# Reviews

## 2027-01-07, at 0f9d8cd

Tried through a caller that isn't committed. Each terrain below is `Mask.of_pixels(100, 100, …)` with
the given rule, and the body is `Mask.rectangle(4, 6)` unless it says otherwise.

These showed no fault: README's first example; its frame, for 600 frames in each of 3,000 terrains that
were being dug; 3,000 straight slopes, up and back; the fastest moves and longest walks over 4,000 by
2,000 pixels of noise, cliffs and diagonals (4 ms at worst); the pixel that `surface` picks, against a
separate model, in 160,000 cases; carving and filling twice, and with the ground as its own brush;
discs, `parse`, `picture` and `row_bits` at their edges; and push-outs of sprites up to 1,000 by 1,000.

### Bug 1: a push-out takes a whole body through a wall that has a hole of one pixel

- **Input:** the ground is `y >= 20 or x == 9 and y != 14 or x >= 11 and y >= 5`. That's a floor, a thin
  wall with one pixel missing, and a brick on the body. Call `push_out` at (10, 14) with a reach of 10.
- **Right answer:** none, and (10, -1), on top of the brick, from a reach of 15. Those are its answers
  when the wall has no hole, and the body doesn't fit through the hole. NOTES.md's rule 2 says that a
  push-out takes no body through a wall, and README.md says that such a body "goes over the brick, or
  gets none". README's rule that every pixel has a way does allow this push, so the two disagree.
- **It did:** return (5, 9), on the far side of the wall, at every reach from 10 to 64.

It happens to larger boxes too (6 by 10, and 16 by 16), and to floors and thick walls:

| Ground | From | Reach | It returned | With no hole |
|-|-|-:|-|-|
| `y <= 13 or y == 19 or y == 20 and x != 51` | (48, 14) | 10 | (51, 21), under the floor | none |
| `y >= 50 or 30 <= x <= 39 and y != 44 or x >= 41` | (40, 44) | 19 | (26, 39), past 10 pixels of rock | none |

### Bug 2: the normal of a thin, straight bridge can be far off

- **Input:** the ground is `800 <= 20 * y - x < 830`, a straight bridge that slopes by 2.9 degrees and is
  a pixel and a half thick, so 1 pixel in some columns and 2 in others. Call `surface` at (21, 36), `:down`.
- **Right answer:** a normal within 10 degrees of the true one, or 21 at most. README.md gave those
  bounds for any straight surface, and for a wall one pixel thick. With 820 or 840 in place of 830, the
  error is under 6 degrees.
- **It did:** give a slope of 37.5 degrees. It's over 21 degrees off at 18 of the 75 places that I
  tried along the bridge.

Over all angles, the worst error was 79 degrees at that thickness, 15 at 2 pixels, 13 at 3, and under 10
from 5 on.

### For the owner to decide

These follow README.md's rules for a push-out, and could still hurt a player.

1. **One bubble of air can crush a body** (open question 1). In `y >= 12`, a body at (48, 14) is pushed
   up to (48, 6) with a reach of 8. With the one pixel (49, 16) empty, it gets none at every reach up
   to 64. Under 8 pixels of sand and with a reach of 16, 23% of 2,000 bodies got none when 1% of the
   sand's pixels were empty, and 72% when 5% were.
2. **A body that's wholly buried leaves through a floor or a wall** (open question 2, which names only
   floors). In `y >= 20 or x == 9 or 10 <= x <= 19 and y >= 10`, where sand is heaped against a thin
   wall, a body at (10, 14) ends beyond the wall, at (5, 14), with a reach of 5. In `12 <= y <= 20`, it
   ends under the floor, at (10, 21), with a reach of 7.
3. **A sprite in several pieces can end astride a floor.** In `y <= 13 or 19 <= y <= 20`, the sprite
   `"####\n####\n####\n....\n....\n#..#"` at (48, 14) has only its feet buried. A reach of 2 takes it to
   (48, 16), with its feet under the floor and the rest above.
