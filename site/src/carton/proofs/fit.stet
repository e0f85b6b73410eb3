// Comparing every pair of folded parts is too long a search. So each part is shown to keep to a
// place that's simple to describe, and those places are shown to be apart.
part of fit

proof fn each_part_is_in_its_place(design: Design, part: Part) {
  require has_part(design, part)
  claim is_in_place(design, part, solid(design, part))
}

proof fn places_are_apart(design: Design, a: Part, at_a: Cuboid, b: Part, at_b: Cuboid) {
  require has_part(design, a) and has_part(design, b)
  require is_in_place(design, a, at_a) and is_in_place(design, b, at_b)
  require a != b and parent_of(design, a) != b and parent_of(design, b) != a
  claim not collide(at_a, at_b)
}

spec fn is_in_place(design: Design, part: Part, cuboid: Cuboid) -> Bool {
  opaque

  (room, board) = (inside_walls(design), 2 * design.thickness)
  is_past_seam = room.left <= cuboid.left and cuboid.right <= room.right - board
  (is_high, is_low) = (2 * cuboid.bottom >= room.top, 2 * cuboid.top <= room.top)
  match part {
    :wall(wall) => wall_is_in_place(design, wall, cuboid)
    :flap(end, wall) => flap_is_in_place(design, end, wall, cuboid)
      and (flap_at(design, end, wall) != :lock_slot or is_past_seam)
    :seam => (cuboid.left, cuboid.right) == (room.right - board, room.right)
      and cuboid.front >= room.front
      and is_within_height(cuboid, room)
    :tab_liner => is_past_seam and is_high and cuboid.front == room.back - board
    :tuck(end) => {
      front = if lid_wall(design, end) == :back { room.front } else { mouth(design, end).back }
      is_past_seam
        and (cuboid.front, cuboid.back) == (front, front + board)
        and if end == :top { is_high } else { is_low }
    }
  }
}

spec fn wall_is_in_place(design: Design, wall: Wall, cuboid: Cuboid) -> Bool {
  (room, face) = (inside_walls(design), layout.face(design, wall))
  if cuboid.bottom < 2 * face.bottom { return false }
  if cuboid.top > 2 * face.top and not parts.has_tab_at(design, :top, wall) { return false }
  match wall {
    :front => cuboid.back <= room.front
    :left => cuboid.right <= room.left
    :right => cuboid.left >= room.right and cuboid.back <= room.back
    :back => cuboid.front >= room.back
  }
}

spec fn flap_is_in_place(design: Design, end: End, wall: Wall, cuboid: Cuboid) -> Bool {
  (room, face) = (mouth(design, end), layout.face(design, wall))
  level = 2 * if end == :top { face.top } else { face.bottom }
  if cuboid.bottom < level - design.thickness or cuboid.top > level + design.thickness {
    return false
  }

  (clears_front, clears_back) = (cuboid.front >= room.front, cuboid.back <= room.back)
  match wall {
    :left => clears_front and clears_back and 2 * cuboid.right <= room.left + room.right
    :right => clears_front and clears_back and 2 * cuboid.left >= room.left + room.right
    :back => cuboid.front >= inside_walls(design).front
    :front => match flap_at(design, end, wall) {
      some(:outer_seal) => true
      some(:lid) => cuboid.back <= room.back + design.thickness
      else => clears_back
    }
  }
}

spec fn inside_walls(design: Design) -> Cuboid {
  face = layout.face(design, :front)
  Cuboid {
    left: 2 * face.left + design.thickness,
    right: 2 * face.right - design.thickness,
    bottom: 0,
    top: 2 * layout.inside_height(design),
    front: design.thickness,
    back: 2 * layout.side_span(design) - design.thickness,
  }
}

// What's left of that at one end, once a tuck and a tab's liner have taken theirs.
spec fn mouth(design: Design, end: End) -> Cuboid {
  var room = inside_walls(design)
  if parts.tucks_behind(design, end, :front) { room.front += 2 * design.thickness }
  if parts.tucks_behind(design, end, :back) { room.back -= 2 * design.thickness }
  if parts.has_tab_at(design, end, :back) { room.back -= 2 * design.thickness }
  room
}
