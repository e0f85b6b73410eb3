import ../carton/geometry { to_mm }
import ../svg
import ../wording/setting { Line }

// A browser rounds a letter's box to whole units, and a millimeter would be too coarse.
const units_per_mm = 50.0

// `placing` is a transform for text that starts at the origin, in millimeters. The text is held to
// its true width, in case this device has no Helvetica.
pub view PrintedLine(line: Line, placing: Str) {
  <text
    class="lettering"
    transform="{placing} scale({1.0 / units_per_mm})"
    font-size={units_per_mm * line.font.size_in_mm()}
    font-weight={svg.weight(line.font)}
    textLength={units_per_mm * to_mm(line.area.width())}
    lengthAdjust="spacingAndGlyphs"
  >
    {line.text}
  </text>
}
