# Notes

## Open questions
1. **Should a hole stop a body whose only part in the open fits it?** Today it doesn't, if the sand that
   buries the rest touches the wall. So a body that's buried to the neck can leave by a hole at the
   height of its head, though a whole wall would hold it. No part of it meets the wall in the open, and
   the shapes are those of a body that goes up the crack between a brick and a wall, which has to work.

## What must always hold
1. A body that starts clear never ends a move or a walk overlapping solid ground.
2. No speed takes a body through a wall one pixel thick, even a diagonal one. Nor does a push-out,
   which only takes a body out of the ground that it's buried in. A wall that a body meets in the open
   stops its push-out, even if it has holes too small for the body. A bubble isn't open air.
3. Carving and filling report exactly how many pixels changed, and change no others.
4. Only real ground blocks a body, and ground blocks it from the moment that it's added. A walk also
   ends at a brink, which is where the real ground drops away.
5. A body never rises more than `max_step` in one step, so a box never gets up a higher ledge. A
   push-out has no gait, and only its reach limits it.
6. No speed makes a move or a walk hang the frame, though a huge `max_step` can.
7. A body walks up a straight slope just when it's within `max_grade`, if its ledges are within
   `max_step`.
8. A walk that doesn't end falling leaves the body at rest. On unchanged ground, walking back by the
   distance spent, with the same gait and options, returns it to exactly where it began.
9. Splitting a walk into two in the same direction, and carrying over what's left, gives the same
   result.
10. A body that's pushed out ends clear of the ground, and no farther away than the reach.
11. A push-out doesn't move a body that's already clear.
12. Bubbles never turn a push-out's answer into none.
13. On a straight slope of 100 or more that's at least 25 above `max_grade`, a falling body slips, and
    rests only within 8 columns of the ends. On one that it can walk up, it stays where it lands.

## Other rules
- A step that meets a corner exactly goes sideways first.
- A body only climbs while it's standing on something, so it doesn't catch a ledge in the air.
- A body can stop as much as 100 columns short of a wall atop a slope that's only just within
  `max_grade`. It needs that much room for the slope's pixels to average out.
- Climbing doesn't use up any of a move, so a body crosses a slope as fast as it crosses a floor.
- A body that slips moves sideways even if its move was straight down, or toward the wall.
- However high its `max_step`, a body can't climb the middle of a steep face, or walk down onto it.
- A body that moves straight up, or level, stops at a slanted ceiling.
- A move that goes upward climbs too, so a jump of 5 pixels from the foot of a ledge of 3 rises 8.
- Ground that's added beyond the terrain's edges is left out. A level floor's normal tilts in its last
  5 pixels, as at any cliff.
- The normal from `surface` takes the air behind a wall for ground, unless that's joined to the body's
  air within 5 pixels. `normal_at` doesn't.
- A walk steps down only where the body could climb back, so with a `max_step` of 0 every drop is a
  brink.
- The step over a brink is level, so it costs 100 even with even pace.
- The gap between a brick and a ledge is a hole like any other, so a body that doesn't fit it isn't
  pushed out that way.
