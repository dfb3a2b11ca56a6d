const square = Area { left: 0.0, top: 0.0, right: 10.0, bottom: 10.0 }

fn segment(x1: F64, y1: F64, x2: F64, y2: F64) -> Segment {
  Segment { from: Spot { x: x1, y: y1 }, to: Spot { x: x2, y: y2 } }
}

fn disc(x: F64, y: F64, radius: F64) -> Disc { Disc { center: Spot { x, y }, radius } }

expect square.grown(1.0).contains(square) and not square.contains(square.grown(1.0))
expect square.overlaps(square.grown(1.0))
expect not square.overlaps(Area { ..square, left: 11.0, right: 20.0 })

expect disc(13.0, 14.0, 5.1).overlaps(square) and not disc(13.0, 14.0, 4.9).overlaps(square)
expect disc(5.0, 5.0, 1.0).overlaps(square)

expect disc(0.0, 0.0, 2.0).touches(disc(3.0, 4.0, 3.1))
expect not disc(0.0, 0.0, 2.0).touches(disc(3.0, 4.0, 2.9))
expect disc(0.0, 0.0, 2.0).crosses(disc(3.0, 4.0, 6.9))
expect not disc(0.0, 0.0, 2.0).crosses(disc(3.0, 4.0, 7.1))

expect segment(-5.0, 5.0, 15.0, 5.0).crosses(square)
expect not segment(-5.0, 5.0, -1.0, 5.0).crosses(square)
expect not segment(8.0, 14.0, 14.0, 8.0).crosses(square)

expect segment(-9.0, 1.0, 9.0, 1.0).enters(disc(0.0, 0.0, 2.0))
expect not segment(3.0, 1.0, 9.0, 1.0).enters(disc(0.0, 0.0, 2.0))

expect segment(0.0, 0.0, 9.0, 0.0).is_near(segment(4.0, 7.0, 4.0, 2.0), 2.1)
expect segment(4.0, 7.0, 4.0, 2.0).is_near(segment(0.0, 0.0, 9.0, 0.0), 2.1)
expect not segment(0.0, 0.0, 9.0, 0.0).is_near(segment(4.0, 7.0, 4.0, 2.0), 1.9)
