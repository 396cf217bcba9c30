# Notes

## Open questions
- **What lies beyond the terrain's edges?** SPEC.md doesn't say. It's empty space, so a body can fall
  off the map or come in from outside, and ground that's added there is left out.
- **What happens to a body that ground is added on top of?** SPEC.md only speaks of bodies that start
  clear. Its moves fail with `Buried`, since pushing it out could push it through a wall.

## What must always hold
1. A body that starts clear never ends a move overlapping solid ground.
2. No speed takes a body through a wall one pixel thick, even a diagonal one.
3. Carving and filling report exactly how many pixels changed, and change no others.
4. Only real ground stops a body, and ground stops it from the moment that it's added.
5. A body never steps up a ledge that's higher than it was allowed.
6. No speed makes a move hang the frame.

## Other rules
- A step that meets a corner exactly goes sideways first.
- A body only climbs while it's standing on something, so a jump isn't lengthened by a ledge.
- Climbing doesn't use up any of a move, so a body crosses a slope as fast as it crosses a floor.
- A body that slips moves sideways even if its move was straight down, or toward the wall.
- A body that moves straight up, or level, stops at a slanted ceiling.
