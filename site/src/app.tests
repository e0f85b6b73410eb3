import test_tabs { css, open_tab }

with test_tabs

test "the first screen shows a soap carton's pattern and its sizes" {
  tab = open_tab("/")
  expect tab.texts(css(".figures dd"))
    == ["64 × 32 × 90 mm", "65.5 × 34 × 92 mm", "208.25 × 187.5 mm"]
  expect tab.count(css("#pattern .crease")) == 12 and tab.count(css("#pattern .arrow")) == 13
  expect tab.count(css("#pattern .cut")) == 2 and tab.count(css("#pattern .glue")) == 2
}

test "the page fits a phone, a tablet and a laptop" {
  tab = open_tab("/")
  for width in [340, 800, 1100] {
    tab.resize(width, 800)
    expect not tab.overflows_horizontally(css("html"))
  }
}

test "nothing that's clicked or typed at random breaks the page" {
  set_time_limit(120s)
  tab = open_tab("/")
  tab.set_frame_rate(2)
  tab.run_random_steps(60)
}

test "the glue is on the seam's printed side, and lands on the reverse of the right wall" {
  tab = open_tab("/")
  expect tab.attribute(css(".glue:not(.reverse)"), "d") == "M-10.5 -86L-10.5 -4L-0.5 -4L-0.5 -86Z"
  expect tab.attribute(css(".glue.reverse"), "d") == "M184.75 -90L184.75 0L196.75 0L196.75 -90Z"
}
