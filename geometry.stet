// Places in the plane, in whole pixels. x grows to the right, and y grows downward.

// A pixel. A mask is placed by its top left pixel.
pub data Point { x: Int, y: Int }

// A rectangle of pixels, which stops just short of `right` and `bottom`.
internal data Area { left: Int, top: Int, right: Int, bottom: Int }

// A tile is a square of 8 by 8 pixels. Returns the tiles that this area touches.
internal fn Area.tiles(self) -> Area {
  Area { left: @left >> 3, top: @top >> 3, right: (@right + 7) >> 3, bottom: (@bottom + 7) >> 3 }
}
