// The board after a row's first slit is missed by that row's slits, and by every other row's, since
// no two creases run along each other.
part of dieline

proof fn first_bridge_is_kept(creases: [Segment], longest: SlitLimit, crease: Segment) {
  require creases.all(perforation.can_take_slits) and are_distinct(creases) and creases.has(crease)

  spec slits = creases.flat_map(it => perforation.row(it, longest))
  claim is_still_joined(crease, slits)

  spec own = perforation.row(crease, longest)
  spec kept = Segment { from: own[0].to, to: own[1].from }
  prove line_of(crease).contains(line_of(kept)) and apart(kept.from, kept.to) == 2 * mm
  prove every slit in own { not share_a_line(slit, kept) }
  prove every other in creases {
    every slit in perforation.row(other, longest) { not share_a_line(slit, kept) }
  } by {
    if other != crease { parts_stay_apart(other, slit, crease, kept) }
  }

  prove every slit in slits { not share_a_line(slit, kept) }
}

proof fn parts_stay_apart(a: Segment, part_of_a: Segment, b: Segment, part_of_b: Segment) {
  require line_of(a).is_line() and not share_a_line(a, b)
  require line_of(a).contains(line_of(part_of_a)) and line_of(b).contains(line_of(part_of_b))
  claim not share_a_line(part_of_a, part_of_b)
}
