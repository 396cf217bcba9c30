// The limits on what a body can get up, and on what it can stand on. general/climbing.stet and
// quick/climbing.stet both apply them.

part of terrain

// A slope's rise for each 100 pixels across, so 100 is 45 degrees.
pub type Grade = Int where 1 <= it <= 1 << 31

// A body rises at most `max_step` pixels in one step, and walks up a slope of at most `max_grade`.
// A slope is made of small ledges, so a body with a `max_step` of 0 climbs nothing. A round body
// takes a ledge in several steps, so it can get up one that's higher than `max_step`.
pub data Gait { max_step: Extent = 0, max_grade: Grade = 100 }

inline fn Gait.is_too_steep(self, rise: Int, run: Int) -> Bool { 100 * rise > @max_grade * run }

// Returns the highest row that a climb from row `start` may reach in its column number `run`, if it
// was in row `y` before that. A slope's rise is rounded up, as its pixels may be.
inline fn Gait.highest_row(self, start: Int, y: Int, run: Int) -> Int {
  max(y - @max_step, start - max(@max_step, (@max_grade * run + 99) / 100))
}

// Returns the least drop in one column that's steeper than `max_grade`.
inline fn Gait.steep_drop(self) -> Extent { @max_grade / 100 + 1 }

// One ledge can't tell a steep face from a slope that holds a body, since a slope of 125 is mostly
// made of the same ledges as one of 100. So a face is judged over several columns.
//
// A face is this much steeper than `max_grade`. Over 8 columns that's 2 pixels, which is more than
// any slope's rounding, so a body never slips down one that it can walk up.
const face_margin = 25

// A body is on a face if it has this many of its columns around it.
internal const face_columns = 10
internal const face_columns_below = 4

internal inline fn Gait.face_grade(self) -> Int { @max_grade + face_margin }

// A higher ledge is too high to climb, and too steep to stand over, so it needs no help from this.
internal inline fn Gait.face_ledge(self) -> Extent { max(@max_step, @steep_drop()) }
