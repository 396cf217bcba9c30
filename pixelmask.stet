// Moves one-bit sprites through terrain that can be dug, exact to the pixel.

pub module

must only panic explicitly
must terminate
must be proved

import ./geometry
import ./mask
import ./terrain
import ./terrain/normal

pub type BadPicture = mask.BadPicture
pub type Buried = terrain.Buried
pub type Contact = terrain.Contact
pub type Direction = geometry.Direction
pub type Distance = geometry.Distance
pub type Ending = terrain.Ending
pub type Extent = mask.Extent
pub type Gait = terrain.Gait
pub type Grade = terrain.Grade
pub type Hundredths = terrain.Hundredths
pub type Mask = mask.Mask
pub type Moved = terrain.Moved
pub type Normal = normal.Normal
pub type Offset = geometry.Offset
pub type Point = geometry.Point
pub type Reach = geometry.Reach
pub type Surface = terrain.Surface
pub type Terrain = terrain.Terrain
pub type WalkOptions = terrain.WalkOptions
pub type Walked = terrain.Walked
