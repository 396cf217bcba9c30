expect route_of(Offset { x: 0, y: 0 }) == no_steps
expect route_of(Offset { x: 0, y: -2 }) == 0b1_00
expect route_of(Offset { x: -4, y: 1 }) == 0b1_11011
expect route_of(Offset { x: max_route, y: max_route }) == 0x5555_5555_5555_5555
