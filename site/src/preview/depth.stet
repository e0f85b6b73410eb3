// Puts flat polygons in order from far to near, so that painting them in turn hides what it should.
//
// Sorting by distance won't do, since a small flap often lies just behind a large wall. So this
// divides space by one polygon's plane at a time, and cuts in two any polygon that goes through it.
import ../wording/setting { Line }
import ./folding { Spot }

pub type Paint = printed | reverse | product | glue | edge | fold

// `placing` is an SVG transform, which puts the line in the picture.
pub data SeenLine { line: Line, placing: Text }

// A ring of two spots is a line. One that's inside another is a hole. Wording only shows inside the
// rings, so both halves of a patch that's cut in two have all of it.
pub data Patch { paint: Paint, rings: List<List<Spot>>, wording: List<SeenLine> = [] }

// `outline` encloses all of the patches. `normal` points to the side that the eye is on.
pub data Polygon { normal: Spot, outline: List<Spot>, patches: List<Patch> }

// A spot that's this near a plane is on it.
const tolerance = 0.001

type Placing = behind | in_front | through

pub fn far_to_near(take polygons: List<Polygon>) -> List<Polygon> {
  if polygons.size <= 1 { return polygons }
  divider = polygons.remove(best_divider(polygons))
  var far = List<Polygon>(), near = List<Polygon>()
  for polygon in take polygons {
    match placing(polygon, divider) {
      :behind => far.push(polygon)
      :in_front => near.push(polygon)
      :through => {
        far.push(polygon.part_where(spot => seam_overlap - divider.height_of(spot)))
        near.push(polygon.part_where(spot => divider.height_of(spot)))
      }
    }
  }

  far_to_near(far) + [divider] + far_to_near(near)
}

// The far half of a polygon runs on under the near half, or a hairline would show between them.
const seam_overlap = 0.4

fn best_divider(polygons: [Polygon]) -> Size {
  var best: Size = 0, fewest = polygons.size
  for at, divider in polygons {
    splits = polygons.count(polygon => placing(polygon, divider) == :through)
    if splits == 0 { return at }
    if splits < fewest { (best, fewest) = (at, splits) }
  }

  best
}

fn Polygon.height_of(self, spot: Spot) -> F64 { (spot - @outline[0]).dot(@normal) }

fn placing(of: Polygon, divider: Polygon) -> Placing {
  if of.outline.all(spot => divider.height_of(spot) < tolerance) { return :behind }
  if of.outline.all(spot => divider.height_of(spot) > -tolerance) { :in_front } else { :through }
}

// The part of this polygon where `level` isn't negative.
fn Polygon.part_where(self, level: fn(Spot) -> F64) -> Polygon {
  patches = @patches.map(patch => {
    rings = patch.rings.map(ring => clip(ring, level)).filter(ring => not ring.is_empty())
    Patch { ..patch, rings }
  })

  Polygon { normal: @normal, outline: clip(@outline, level), patches }
}

fn clip(ring: [Spot], level: fn(Spot) -> F64) -> List<Spot> {
  var kept = List<Spot>()
  for i, spot in ring {
    next = ring[(i + 1) % ring.size]
    (here, there) = (level(spot), level(next))
    if here >= 0.0 { kept.push(spot) }
    if (here < 0.0) != (there < 0.0) { kept.push(spot.mix(next, here / (here - there))) }
  }

  kept
}
