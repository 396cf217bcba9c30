// A hero runs down a hill, falls off a cliff, lands, and jumps a wall. README.md shows its frame.

import pixelmask { Gait, Mask, Offset, Point, Terrain }

const sprite = Mask.rectangle(4, 6)
const gait = Gait { max_step: 4 }

// `carry` is in hundredths of a pixel, and `speed_y` is in pixels a frame.
data Hero { at: Point, carry: Int = 0, speed_y: Int = 0 }

// `speed_x` is in hundredths of a pixel a frame.
fn Hero.frame(edit self, terrain: Terrain, speed_x: Int, wants_to_jump: Bool) {
  @carry += speed_x

  // Walk, unless the hero is on the way up. In the air, a walk just says that it's falling.
  if @speed_y >= 0 {
    walked = terrain.walk(sprite, @at, @carry, gait)
    if walked.at != @at { @speed_y = 0 }  // It was at rest, even if it then walked off a ledge.
    (@at, @carry) = (walked.at, walked.unspent)
    if walked.ending is :wall | :brink { @carry = 0 }  // Or it would pile up.
    if walked.ending is not :falling {
      @speed_y = if wants_to_jump { -6 } else { 0 }  // It's on the ground, so it may jump.
      return
    }
  }

  // Fly. A fall keeps its speed until a walk finds it at rest, or it would bounce down hills.
  @speed_y += 1
  moved = terrain.move(sprite, @at, Offset { x: @carry / 100, y: @speed_y }, gait)
  (@at, @carry) = (moved.at, @carry % 100)
  if moved.blocked_y and @speed_y < 0 { @speed_y = 0 }  // It hit a ceiling.
}

table top_of_ground(x: Int) -> Int {
  0..=39  => 10 + x / 2
  70..=72 => 42
  else    => 50
}

fn main() {
  terrain = Terrain.new(Mask.of_pixels(120, 60, (x, y) => y >= top_of_ground(x)))
  var hero = Hero { at: Point { x: 0, y: 4 } }
  for frame in 0..42 {
    hero.frame(terrain, 250, wants_to_jump: frame == 30)
    is_standing = terrain.surface(sprite, hero.at, :down) is not none
    Console.print(
      "{if is_standing { "standing" } else { "in the air" }} at {hero.at.x}, {hero.at.y}"
    )
  }
}
