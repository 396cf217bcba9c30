# Notes

## Open questions
- **Should `max_step` keep a round body off a higher ledge?** It doesn't, since the body rolls over the
  corner a pixel or so at a time. With a `max_step` of 1, a disc 24 wide gets up 7 pixels, and a diamond
  25 wide gets up 13. Measuring the ground's own ledge would stop that, but could trap a round body in
  a crack that it has sunk into.
- **Should a move that goes upward climb?** It does, so a jump of 5 pixels from the foot of a ledge of
  3 rises 8. If it didn't, a body that jumped while running uphill would be told that it had hit a wall.
- **Should a climb look only so far ahead?** Only `max_step` limits it. With no limit on that, one move
  over a steep hill 4,096 pixels high takes 0.2 s, or 3.5 s with a `max_grade` of 1. A fixed limit would
  be quick, but would stop such a body at ledges that it can climb now.
- **What lies beyond the terrain's edges?** SPEC.md doesn't say. It's empty space, so a body can fall
  off the map or come in from outside, and ground that's added there is left out. A level floor's
  normal tilts in the last 5 pixels, as at any cliff.
- **What happens to a body that ground is added on top of?** SPEC.md only speaks of bodies that start
  clear. Its moves fail with `Buried`, since pushing it out could push it through a wall.

## What must always hold
1. A body that starts clear never ends a move overlapping solid ground.
2. No speed takes a body through a wall one pixel thick, even a diagonal one.
3. Carving and filling report exactly how many pixels changed, and change no others.
4. Only real ground stops a body, and ground stops it from the moment that it's added.
5. A body never rises more than `max_step` in one step, so a box never gets up a higher ledge.
6. No speed makes a move hang the frame, though a huge `max_step` can.
7. A body walks up a straight slope just when it's within `max_grade`, if its ledges are within
   `max_step`.

## Other rules
- A step that meets a corner exactly goes sideways first.
- A body only climbs while it's standing on something, so it doesn't catch a ledge in the air.
- On a slope that's only just within `max_grade`, a body can stop short of a wall at the top. It needs
  room for the slope's pixels to average out, which takes up to 100 columns.
- Climbing doesn't use up any of a move, so a body crosses a slope as fast as it crosses a floor.
- A body that slips moves sideways even if its move was straight down, or toward the wall.
- A body that moves straight up, or level, stops at a slanted ceiling.
