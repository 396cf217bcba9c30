// The examples of README.md's "Limits", so that it stays true.

import pixelmask { Gait, Mask, WalkOptions, Walked }

import ./fixtures { at, box, ground }

const gentle = Gait { max_step: 4, max_grade: 30 }

test "a sprite in pieces can end astride a floor" {
  sprite = Mask.parse("####\n####\n####\n....\n....\n#..#")
  expect ground((_, y) => y <= 13 or 19 <= y <= 20).push_out(sprite, at(48, 14), 2) == at(48, 16)
}

test "a body can leave by a hole that its only part in the open fits, if its sand touches the wall" {
  hole = each(14, 13)
  terrain = ground((x, y) => y >= 20 or x == 9 and y != hole or x >= 10 and y >= 15 or x >= 11)
  expect terrain.push_out(box, at(10, 14), 5) == if hole == 14 { at(5, 14) } else { none }
}

test "a low roof ahead can stop a climb" {
  terrain = ground((x, y) => y >= 20 or x == 50 and y >= 17 or x >= 58 and y <= 13)
  expect terrain.walk(box, at(40, 14), 3000, gentle)
    == Walked { at: at(46, 14), unspent: 2400, ending: :wall }
}

test "a wall atop a slope can make a brink" {
  terrain = ground((x, y) => y >= 60 - x / 5 or x >= 53)
  expect terrain.walk(box, at(49, 44), -1000, gentle, WalkOptions { stop_at_brinks: true })
    == Walked { at: at(47, 44), unspent: -800, ending: :brink }
}

test "nearby ground tilts a normal" {
  (column, degrees) = each((10, 33.0), (86, 20.0))
  floor = ground((x, y) => y >= 20 or not 10 <= x < 90).surface(box, at(column, 14), :down)
  expect floor is some(found) and found.normal.slope_degrees().round() == degrees
}
