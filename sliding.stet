// Makes a short move of a small sprite on boards, a column at a time. It follows the same rules as
// moving.stet and climbing.stet, but reads a board's bits where they test for overlaps.

part of terrain

// A longer move is left to a sweep, which can leap over open space.
const max_slide = 64

// What a board shows of a climb or a slip. It's `unknown` if that depends on places off the board.
type Verdict = yes | no | unknown

// A move that's under way. The ray's steps are used up whether they're taken or lost.
type Slide {
  at: Point,
  used: Progress = Progress {},
  blocked_x: Bool = false,
  blocked_y: Bool = false,
}

simd fn Terrain.move_on_boards(self, sprite: Mask, from: Point, offset: Offset, gait: Gait) -> Moved
    fails Buried {
  require can_start_at(from), sprite.has_stamp(), fits_ray(offset, max_slide)

  ray = Ray.new(offset)
  var slide = Slide { at: from }, first_contact: Contact? = none
  loop {
    before = slide.used
    start = place_on_board(sprite, ray, before, gait)
    board = Board.new(@ground, sprite, Point { x: slide.at.x - start.x, y: slide.at.y - start.y })
    if first_contact is none {
      trace = ray.trace(board, start, before)
      if not trace.is_blocked {
        slide = Slide { at: ray.place(from, trace.to), used: trace.to }
        if ray.is_used_up(trace.to) { return Moved { at: slide.at } }
        continue
      }

      if trace.to == Progress {} { fail Buried {} }
      (contact, used) = contact_before(ray, from, trace.to)
      first_contact = contact
      slide = Slide { at: contact.at, used }
    }

    if slide.cross(board, ray, gait) { break }

    // Not even a new board shows enough, as when the gait allows a very high step.
    if slide.used == before { return @move_by_steps(sprite, from, offset, gait) }
  }

  Moved { at: slide.at, first_contact, blocked_x: slide.blocked_x, blocked_y: slide.blocked_y }
}

// Chooses where on a new board the body goes, so that it covers as much of the move as it can.
inline fn place_on_board(sprite: Mask, ray: Ray, used: Progress, gait: Gait) -> Point {
  behind = max((last_column_for(sprite) - (ray.width - used.across)) >> 1, 1)
  Point {
    x: if ray.sign_x > 0 { behind } else { last_column_for(sprite) - behind },
    y: if ray.sign_y > 0 { min(gait.max_step, 4) } else { last_row - 1 },
  }
}

// Takes steps until the ray is used up, and returns true, or until the board doesn't show what the
// next one does.
inline fn Slide.cross(edit self, board: Board, ray: Ray, gait: Gait) -> Bool {
  var x = @at.x - board.corner.x, y = @at.y - board.corner.y
  var across = @used.across, along = @used.along, is_done = false
  sign = ray.sign_x

  // A body only slips where this many places are clear, from beside it downward.
  drop = gait.max_grade / 100 + 1
  slip_room = u32.max_value() >> (31 - min(drop, 31))
  takes_single_steps = u32(Int(gait.max_step > 0 and gait.max_grade >= 100))

  while 0 < x < board.last_column {
    (behind, here, ahead) = (board.column(x - sign), board.column(x), board.column(x + sign))
    wanted = ray.along_by(across) - along
    if ray.sign_y > 0 {
      fall = min(((here | (1 << band_rows)) >> (y + 1)).trailing_zeros(), wanted)
      y += fall
      is_stopped = fall < wanted
      (back, front) = ((behind >> y) & slip_room, (ahead >> y) & slip_room)
      may_slip = ((back | front) & 1 == 1) & (min(back, front) == 0)
      if is_stopped & (may_slip | (y == last_row)) {
        along += fall
        if y + drop > last_row { break }
        outward = if front == 0 { sign } else { -sign }
        match climb_on(board, Point { x, y }, -outward, gait).0 {
          :unknown => break
          :yes => {}
          :no => {
            (x, y, along) = (x + outward, y + 1, along + 1)
            continue
          }
        }

        along -= fall
      }

      @blocked_y |= is_stopped
    } else {
      rise = min(y - (here & ~(u32.max_value() <<% y)).bit_width(), wanted)
      y -= rise
      if (rise < wanted) & (y == 0) {
        along += rise
        break
      }

      @blocked_y |= rise < wanted
    }

    along += wanted
    if across == ray.width {
      is_done = true
      break
    }

    // Most steps are level, or up a single pixel.
    is_blocked = (ahead >> y) & 1
    has_headroom = (~(here | ahead) <<% 1) >> y
    is_standing = here >> (y + 1)
    if is_blocked & ~(takes_single_steps & has_headroom & is_standing) == 0 {
      (x, y) = (x + sign, y - is_blocked)
    } else {
      (verdict, top) = climb_on(board, Point { x, y }, sign, gait)
      match verdict {
        :unknown => break
        :yes => (x, y) = (x + sign, top)
        :no => @blocked_x = true
      }
    }

    across += 1
  }

  @at = Point { x: board.corner.x + x, y: board.corner.y + y }
  @used = Progress { across, along }
  is_done
}

// Is like Terrain.climb, for a body that's blocked toward `sign`. If it can climb, this also
// returns the row where it ends up.
inline fn climb_on(board: Board, at: Point, sign: Int, gait: Gait) -> (Verdict, Int) {
  if gait.max_step == 0 { return (:no, 0) }
  if at.y == last_row { return (:unknown, 0) }
  var here = board.column(at.x), y = at.y, top = 0, run = 0
  if (here >> (y + 1)) & 1 == 0 { return (:no, 0) }

  loop {
    run += 1
    x = at.x + run * sign
    if not 0 <= x <= board.last_column { return (:unknown, 0) }

    // The body rises to the first row where the next column is clear, which is -1 if none is.
    next = board.column(x)
    at_or_above = u32.max_value() >> (31 - y)
    y = (~next & at_or_above).bit_width() - 1
    ceiling = (here & at_or_above).bit_width() - 1
    if y < at.y - gait.max_step or ceiling >= max(y, 0) { return (:no, 0) }
    if y < 0 { return (:unknown, 0) }
    if run == 1 { top = y }
    if not gait.is_too_steep(at.y - y, run) { return (:yes, top) }
    here = next
  }
}
