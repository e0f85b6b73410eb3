// Puts flat faces in order from far to near, so that painting them in turn hides what it should.
//
// Sorting by distance won't do, since a small flap often lies just behind a large wall. So this
// divides space by one face's plane at a time, and cuts in two any face that goes through it.
import ../wording/setting { Line }
import ./folding { Spot }

pub type Paint = printed | reverse | product | glue | edge | fold

// `placing` is an SVG transform, which puts the line in the picture.
pub data SeenLine { line: Line, placing: Text }

// A ring of two spots is a line. One that's inside another is a hole. Wording only shows inside the
// rings, so both halves of a patch that's cut in two have all of it.
pub data Patch { paint: Paint, rings: List<List<Spot>>, wording: List<SeenLine> = [] }

// `outline` encloses all of the patches. `normal` points to the side that the eye is on.
pub data Face { normal: Spot, outline: List<Spot>, patches: List<Patch> }

// A spot that's this near a plane is on it.
const tolerance = 0.001

type Placing = behind | in_front | through

pub fn far_to_near(take faces: List<Face>) -> List<Face> {
  if faces.size <= 1 { return faces }
  divider = faces.remove(best_divider(faces))
  var far = List<Face>(), near = List<Face>()
  for face in take faces {
    match placing(face, divider) {
      :behind => far.push(face)
      :in_front => near.push(face)
      :through => {
        far.push(face.part_where(spot => seam_overlap - divider.height_of(spot)))
        near.push(face.part_where(spot => divider.height_of(spot)))
      }
    }
  }

  far_to_near(far) + [divider] + far_to_near(near)
}

// The far half of a face runs on under the near half, or a hairline would show between them.
const seam_overlap = 0.4

fn best_divider(faces: [Face]) -> Size {
  var best: Size = 0, fewest = faces.size
  for at, divider in faces {
    splits = faces.count(face => placing(face, divider) == :through)
    if splits == 0 { return at }
    if splits < fewest { (best, fewest) = (at, splits) }
  }

  best
}

fn Face.height_of(self, spot: Spot) -> F64 { (spot - @outline[0]).dot(@normal) }

fn placing(face: Face, divider: Face) -> Placing {
  if face.outline.all(spot => divider.height_of(spot) < tolerance) { return :behind }
  if face.outline.all(spot => divider.height_of(spot) > -tolerance) { :in_front } else { :through }
}

// The part of this face where `level` isn't negative.
fn Face.part_where(self, level: fn(Spot) -> F64) -> Face {
  patches = @patches.map(patch => {
    rings = patch.rings.map(ring => clip(ring, level)).filter(ring => not ring.is_empty())
    Patch { ..patch, rings }
  })

  Face { normal: @normal, outline: clip(@outline, level), patches }
}

fn clip(ring: [Spot], level: fn(Spot) -> F64) -> List<Spot> {
  var kept = List<Spot>()
  for i, spot in ring {
    next = ring[(i + 1) % ring.size]
    (here, there) = (level(spot), level(next))
    if here >= 0.0 { kept.push(spot) }
    if (here < 0.0) != (there < 0.0) { kept.push(spot.mix(next, here / (here - there))) }
  }

  kept
}
