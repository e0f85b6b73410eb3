import vectors { vec3 }

// An upright strip between two places on the floor, seen from far along z.
fn strip(paint: Paint, from: (F64, F64), to: (F64, F64)) -> Polygon {
  outline: List<Spot> = [
    vec3(from.0, 0.0, from.1),
    vec3(to.0, 0.0, to.1),
    vec3(to.0, 9.0, to.1),
    vec3(from.0, 9.0, from.1),
  ]
  normal = vec3(from.1 - to.1, 0.0, to.0 - from.0).normalize_or_zero()
  Polygon { normal, outline, patches: [Patch { paint, rings: [outline] }] }
}

fn paints(polygons: [Polygon]) -> List<Paint> {
  far_to_near(polygons).map(polygon => polygon.patches[0].paint)
}

test "a flap behind a wall is painted first, though its middle is nearer" {
  wall = strip(:printed, (0.0, 0.0), (100.0, 100.0))
  flap = strip(:glue, (90.0, 89.5), (99.0, 98.5))
  expect paints(each([wall, flap], [flap, wall])) == [:glue, :printed]
}

test "a polygon that goes through another is painted on both sides of it" {
  crossing = [strip(:printed, (0.0, 0.0), (10.0, 0.0)), strip(:reverse, (0.0, -5.0), (10.0, 5.0))]
  expect paints(crossing) == [:reverse, :printed, :reverse]
  expect far_to_near(crossing)[2].outline.map(spot => spot.x) == [5.0, 10.0, 10.0, 5.0]
}
