// A flood fills a mask outward from some pixels. bed.stet and piece.stet each run one, in a loop of
// their own, since they spread to different neighbors and prove different things of the result.

import ../geometry { Point }
import ../mask { Mask }

const dot = Mask.rectangle(1, 1)

// The flood has yet to spread from its `pending` pixels.
pub data Flood { filled: Mask, pending: List<Point> = [] }

pub fn Flood.add(edit self, pixel: Point) {
  proved require 0 <= pixel.x < @filled.width, 0 <= pixel.y < @filled.height
  proved require not @filled.pixel(pixel.x, pixel.y)
  claim @filled.width == (old @filled).width and @filled.height == (old @filled).height
  claim every y: Int {
    every x: Int {
      @filled.pixel(x, y) == ((old @filled).pixel(x, y) or x == pixel.x and y == pixel.y)
    }
  }

  claim @pending == old @pending + [pixel]
  claim @work_left() <= (old self).work_left()

  _ = @filled.paint(dot, pixel, solid: true)

  // Without this, the claim about the pixels takes a long search.
  prove every y: Int {
    every x: Int {
      dot.pixel(x - pixel.x, y - pixel.y) == (x == pixel.x and y == pixel.y)
    }
  }

  @pending.push(pixel)
}

// This never grows, and shrinks with each pending pixel that's taken, so every flood ends.
pub spec fn Flood.work_left(self) -> Int {
  claim result >= @pending.size by { pixels_fit_area(@filled, @filled.height) }

  @filled.width * @filled.height
    - @filled.pixel_count(@filled.width, @filled.height)
    + @pending.size
}

proof fn pixels_fit_area(mask: Mask, rows: Int) {
  require rows >= 0
  decreases rows
  claim mask.pixel_count(mask.width, rows) <= mask.width * rows

  if rows > 0 { pixels_fit_area(mask, rows - 1) }
}
