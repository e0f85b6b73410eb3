// The pattern as a full-size SVG, with a group for each kind of mark.
import markup
import ../carton/dieline { Dieline, Label }
import ../carton/geometry { mm, to_mm }
import ../svg
import ../wording/setting { Line }

pub fn write(dieline: Dieline, wording: [Line] = []) -> Text {
  frame = dieline.sheet.grown(5 * mm)
  (width, height) = ("{to_mm(frame.width())}mm", "{to_mm(frame.height())}mm")
  creases = dieline.creases.map(crease => path(svg.segment(crease)))
  slits = dieline.slits.map(slit => path(svg.segment(slit)))
  cuts = dieline.cuts.map(cut => path(svg.ring(cut)))
  file: Html = """
    <svg xmlns="http://www.w3.org/2000/svg" width="{width}" height="{height}" viewBox="{svg.view_box(frame)}">
    <g id="glue" fill="#f7cc66">{glue_areas(dieline, on_reverse: false)}</g>
    <g id="glue-on-reverse" fill="#faf2d9">{glue_areas(dieline, on_reverse: true)}</g>
    <g id="upright" fill="#595959" font-family="sans-serif" text-anchor="middle">{dieline.labels.map(label)}</g>
    <g id="wording" fill="#000000" font-family="Helvetica, Arial, sans-serif" style="font-kerning: none; font-variant-ligatures: none">{wording.map(printed)}</g>
    <g id="creases" fill="none" stroke="#0000ff" stroke-width="0.2" stroke-dasharray="2 1">{creases}</g>
    <g id="cuts" fill="none" stroke="#ff0000" stroke-width="0.2">{slits}{cuts}</g>
    </svg>
    """
  file.text()
}

fn path(steps: Str) -> Html { "<path d=\"{steps}\"/>" }

fn glue_areas(dieline: Dieline, on_reverse: Bool) -> List<Html> {
  areas = dieline.glue.filter(glue => glue.is_on_reverse == on_reverse)
  areas.map(glue => path(svg.ring(glue.area.corners())))
}

fn label(of: Label) -> Html {
  arrow: Html = """
    <path d="{svg.line(of.arrow())}" fill="none" stroke="#595959" stroke-width="0.2"/>
    """
  """
    {arrow}<text transform="{svg.placing(of)}" font-size="{to_mm(of.size)}">{of.text}</text>
    """
}

fn printed(line: Line) -> Html {
  (size, width) = (line.font.size_in_mm().to_fixed(4), to_mm(line.area.width()))
  """
    <text transform="{svg.line_placing(line)}" font-size="{size}" font-weight="{svg.weight(line.font)}" textLength="{width}" lengthAdjust="spacingAndGlyphs" xml:space="preserve">{line.text}</text>
    """
}
