test parse_reach {
  []                 => 14
  [some(3)]          => 3
  [some(0)]          => none
  [none]             => none
  [some(3), some(4)] => none
}

test "a tile is drawn with north at the top" {
  plane = Plane(12)
  tile = Tile { corners: [plane.origin(), plane.unit(0), plane.unit(2)] }
  expect polygon(plane, tile, 100.0)
    == "<polygon fill='#f2d0a4' points='450.00,450.00 550.00,450.00 500.00,363.40'/>"
}
