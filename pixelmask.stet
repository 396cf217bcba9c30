// Moves one-bit sprites through terrain that can be dug, exact to the pixel.

pub module

import ./mask

pub type BadPicture = mask.BadPicture
pub type Extent = mask.Extent
pub type Mask = mask.Mask
