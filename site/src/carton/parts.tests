fn flaps(design: Design, end: End) -> List<Text> {
  Wall.all.map(wall => flap_at(design, end, wall)?.name else "-")
}

test "a reverse tuck's lids fold from opposite walls, and a straight tuck's from the same one" {
  expect flaps(Design {}, :top) == ["lid", "dust", "-", "dust"]
  expect flaps(Design {}, :bottom) == ["-", "dust", "lid", "dust"]
  expect flaps(Design { bottom: :straight_tuck }, :bottom) == ["lid", "dust", "-", "dust"]
}

test "a hang tab leaves no flap on top of the back" {
  hung = Design { has_hang_tab: true }
  expect flaps(hung, :top) == ["-", "dust", "lid", "dust"]
  expect flaps(Design { ..hung, top: :sealed }, :top)
    == ["-", "glued_dust", "single_seal", "glued_dust"]
}

test "a sleeve is four walls and a seam" {
  sleeve = Design { top: :open, bottom: :open }
  expect all_parts.count(part => has_part(sleeve, part)) == 5
}
