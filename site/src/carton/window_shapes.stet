// The four shapes that a window is cut to.
import ./curves { fills }
import ./design { Shape }
import ./geometry { Microns, Point, Rect, mm }

pub fn outline(shape: Shape, rect: Rect) -> List<Point> {
  require rect.is_in_reach() and rect.width() >= mm and rect.height() >= mm
  claim never panics
  claim every point in result { rect.holds(point) }
  claim fills(result, rect)

  radius = min(3 * mm, min(rect.width(), rect.height()) / 4)
  foot = lower_corners(rect, radius)
  match shape {
    :rounded => upper_corners(rect, radius, radius) + foot
    :arch =>
      upper_corners(rect, rect.width() / 2, min(rect.width() / 2, rect.height() * 2 / 3)) + foot
    :oval => curves.fit(curves.circle, rect)
    :heart => curves.fit(curves.heart, rect)
  }
}

fn upper_corners(rect: Rect, width: Microns, height: Microns) -> List<Point> {
  band = Rect { ..rect, bottom: rect.top - height }
  curves.fit(curves.top_right, Rect { ..band, left: band.right - width })
    + curves.fit(curves.top_left, Rect { ..band, right: band.left + width })
}

fn lower_corners(rect: Rect, radius: Microns) -> List<Point> {
  band = Rect { ..rect, top: rect.bottom + radius }
  curves.fit(curves.bottom_left, Rect { ..band, right: band.left + radius })
    + curves.fit(curves.bottom_right, Rect { ..band, left: band.right - radius })
}
