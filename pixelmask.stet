// Moves one-bit sprites through terrain that can be dug, exact to the pixel.

pub module

import ./geometry
import ./mask
import ./terrain

pub type Direction = geometry.Direction

pub type BadPicture = mask.BadPicture
pub type Extent = mask.Extent
pub type Mask = mask.Mask
pub type Point = geometry.Point
pub type Terrain = terrain.Terrain
