# Notes

## What must always hold
1. A body that starts a move or a walk clear of the ground ends clear, and so does one that's pushed
   out.
2. No speed takes a body through a wall one pixel thick, even a diagonal one.
3. A push-out only takes a body out of the ground that it's buried in, and no farther than the reach.
   It doesn't move a body that's already clear. A wall that the body meets in the open stops it, even
   if the wall is one pixel thick or has holes too small for the body. README.md's "Limits" has the
   one kind of hole that lets a body out.
4. A bubble isn't open air, so bubbles never turn a push-out's answer into none.
5. Carving and filling report exactly how many pixels changed, and change no others.
6. Only real ground blocks a body, and ground blocks it from the moment that it's added. A walk also
   ends at a brink, which is where the real ground drops away.
7. A body never rises more than `max_step` in one step, so a box never gets up a higher ledge. A
   push-out has no gait, and only its reach limits it.
8. A body walks up a straight slope just when it's within `max_grade`, if its ledges are within
   `max_step`, and a body that falls on such a slope stays where it lands. On a straight slope of 100
   or more that's at least 25 above `max_grade`, a falling body slips, and rests only within 8 columns
   of the ends.
9. A walk that doesn't end falling leaves the body at rest. On unchanged ground, walking back by the
   distance spent, with the same gait and options, returns it to exactly where it began.
10. Splitting a walk into two in the same direction, and carrying over what's left, gives the same
    result.
11. No speed makes a move or a walk hang the frame, though a huge `max_step` can.

## Other rules
- A step that meets a corner exactly goes sideways first.
- Climbing doesn't use up any of a move. So a body crosses a slope as fast as it crosses a floor, and a
  jump of 5 pixels from the foot of a ledge of 3 rises 8.
- A body can stop as much as 100 columns short of a wall atop a slope that's only just within
  `max_grade`. It needs that much room for the slope's pixels to average out.
- A body that slips moves sideways even if its move was straight down, or toward the wall.
- A body that moves straight up, or level, stops at a slanted ceiling.
- The gap between a brick and a ledge is a hole like any other, so a body that doesn't fit it isn't
  pushed out that way.
- Ground that's added beyond the terrain's edges is left out.
- A level floor's normal tilts in the terrain's last 5 pixels, as at any cliff.
- The normal from `surface` takes the air behind a wall for ground, unless that's joined to the body's
  air within 5 pixels.
