// Places in the plane, in whole pixels. x grows to the right, and y grows downward.

// A pixel. A mask is placed by its top left pixel.
pub data Point { x: Int, y: Int }

// A rectangle of pixels, which stops just short of `right` and `bottom`.
internal data Area { left: Int, top: Int, right: Int, bottom: Int }
