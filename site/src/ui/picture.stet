import ../carton/design { Board }
import ../editor
import ../player
import ../preview/depth { Paint }
import ../preview/scene { Scene, half_size }
import ./printed_line { PrintedLine }

// A hue, a saturation and a lightness, in full light.
table color(paint: Paint, board: Board) -> (Int, Int, F64) {
  :product       | _                => (272, 42, 80.0)
  :glue          | _                => (44, 92, 72.0)
  :printed       | :white           => (42, 22, 100.0)
  :reverse       | :white or :sage  => (42, 20, 88.0)
  :edge or :fold | :white           => (40, 10, 68.0)
  :printed       | :sage            => (130, 20, 72.0)
  :edge or :fold | :sage            => (130, 16, 48.0)
  :printed       | :kraft           => (32, 48, 72.0)
  :printed       | :flute           => (30, 42, 63.0)
  :reverse       | :kraft or :flute => (30, 36, 56.0)
  :edge or :fold | :kraft or :flute => (28, 40, 40.0)
}

pub view Picture() {
  live scene = Scene(editor.carton, editor.lettering, player.progress, player.camera)

  <svg viewBox="{-half_size} {-half_size} {2.0 * half_size} {2.0 * half_size}" aria-hidden="true">
    <path class="shadow" d={@scene.shadow}/>
    for i, shape in @scene.shapes key i {
      (hue, saturation, lightness) = color(shape.paint, editor.design.board)
      <path
        class="paint-{shape.paint.name}"
        d={shape.path}
        style.color="hsl({hue} {saturation}% {lightness * (0.64 + 0.38 * shape.light)}%)"
        opacity={if shape.paint == :product { @scene.product_opacity } else { 1.0 }}
      />
      if not shape.wording.is_empty() {
        <clipPath id="shape-{i}"><path d={shape.path}/></clipPath>
        <g clip-path="url(#shape-{i})">
          for at, seen in shape.wording key at {
            <PrintedLine line={seen.line} placing={seen.placing}/>
          }
        </g>
      }
    }
  </svg>
}
