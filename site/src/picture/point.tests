const corner: List<Point> = [center, Point { x: 3.0, y: 4.0 }, Point { x: 3.0, y: 14.0 }]

expect length_of(corner) == 15.0
expect start_of(corner, 10.0).last() == Point { x: 3.0, y: 9.0 }
expect start_of(corner, 99.0) == corner
expect length_of(shortened(corner, 5.0)) == 10.0
expect length_of(shortened(corner, 99.0)) == 0.0
