import unicode
import ../carton/cuts
import ../carton/design { Design }
import ../carton/dieline { Dieline }
import ../carton/geometry { Rect, mm }
import ../carton/names
import ../carton/polygons { encloses, every_style }
import ../carton/windows
import ../examples
import ./samples { french, ingredients, list, soap_with, weight, worded }

fn block_on(design: Design, face: Face) -> Block {
  :printed(_, block) = outcome(Carton(design), face) else panic("that face isn't printed")
  block
}

fn texts(block: Block) -> List<Text> { block.lines.map(line => line.text) }

fn middle(block: Block) -> Int {
  block.lines[0].area.union(block.lines[block.lines.size - 1].area).center().y
}

fn is_wide(line: Line, width: Int) -> Bool { (line.area.width() - width).abs() <= 50 }

test "the soap's name and weight go above its window, and shrink to fit there" {
  var design = soap_with(:front, Wording { heading: "Lavender Soap", small_print: weight })
  block = block_on(design, :front)
  expect (block.room.width(), block.room.height()) == (57 * mm, 21 * mm)
  expect middle(block) - windows.area(design).top == 14_500
  expect block.lines.map(it => it.font.size) == [32, 16]
  expect is_wide(block.lines[0], 40_500) and is_wide(block.lines[1], 23_800)
  design.wordings.front_size = 48
  expect block_on(design, :front).size == 22 and is_wide(block_on(design, :front).lines[0], 55_600)
}

test "the ingredients take four lines on the back, of which a hang tab is no part" {
  design = soap_with(:back, ingredients)
  (plain, hung) =
    (block_on(design, :back), block_on(Design { ..design, has_hang_tab: true }, :back))
  expect texts(plain) == [
    "Ingredients",
    "Olive oil, coconut oil, water, shea butter,",
    "sodium hydroxide, castor oil, lavender",
    "essential oil.",
    "Made by hand.",
  ]
  expect texts(hung) == texts(plain) and (middle(hung) - middle(plain)).abs() < mm
}

test "a side shrinks its wording, or leaves all of it off, and its glue takes no room" {
  var design = soap_with(:right, ingredients)
  expect block_on(design, :right).room.width() == 25_250 and block_on(design, :right).size == 13
  design.depth = 25 * mm
  expect outcome(Carton(design), :right) == :blank(:too_tight)
  expect texts(block_on(design, :front)) == ["Lavender Soap"]
  design.wordings.right.heading = ""
  expect block_on(design, :right).size == 16 and block_on(design, :right).lines.size == 9
}

test "wording goes round a window that's cut, and ignores one that's refused" {
  var design = Design { ..examples.soap, wants_thumb_notch: false }
  design.window.up = 10 * mm
  above = block_on(design, :front).room
  expect above.height() == 8 * mm and above.bottom == windows.area(design).top + 4 * mm
  design.wordings.front_small_print = weight
  below = block_on(design, :front)
  expect below.size == 16 and below.room.top == windows.area(design).bottom - 4 * mm
  design.window.up = 0
  design.window.height = 76 * mm
  expect Carton(design).window is :cut(_) and outcome(Carton(design), :front) == :blank(:too_tight)
  design.window.height = 100 * mm
  expect block_on(design, :front).room
    == Rect { left: 102_500, bottom: 3250, right: 159_500, top: 87_000 }
}

test "the left of a tall window is taken before the right, unless the right allows more" {
  var design = Design { ..examples.soap, name: "Soap", wants_thumb_notch: false }
  (design.window.width, design.window.height, design.window.up) = (10 * mm, 76 * mm, 0)
  expect block_on(design, :front).room.right == windows.area(design).left - 4 * mm
  design.window.across = -8 * mm
  expect block_on(design, :front).room.left == windows.area(design).right + 4 * mm
}

test "an end's wording is upright as its panel is, which a hang tab turns round" {
  design = worded(examples.soap)
  hung = Design { ..design, has_hang_tab: true }
  expect [Face.top, Face.bottom].map(it => block_on(design, it).lines[0].upright) == [:down, :up]
  expect [Face.top, Face.bottom].map(it => block_on(hung, it).lines[0].upright) == [:up, :down]
}

test "a blank face has the first reason that applies, and an empty one has none" {
  var design = soap_with(:bottom, Wording { heading: "Mydło", small_print: "🧼 {list}".repeat(5) })
  expect outcome(Carton(Design { ..design, bottom: :open }), :bottom) == :blank(:open_end)
  expect outcome(Carton(Design { ..design, bottom: :snap_lock }), :bottom) == :blank(:snap_lock)
  expect outcome(Carton(design), :bottom) == :blank(:character('ł'))
  design.wordings.bottom = Wording { small_print: "{french} 🧼" }
  expect outcome(Carton(design), :bottom) == :blank(:character('🧼'))
  design.wordings.bottom = Wording { small_print: " \n", size: 48 }
  expect outcome(Carton(Design { ..design, bottom: :open }), :bottom) == :empty
}

fn printable_characters() -> List<Char> {
  var found = List<Char>()
  for number in 0..0x2200 {
    character = Char.of(u32(number)) else continue
    if helvetica.code(character) is not none { found.push(character) }
  }

  found
}

fn on_back(text: Str) -> Outcome {
  outcome(Carton(soap_with(:back, Wording { small_print: text })), :back)
}

test "wording is set the same, whichever of its accents are apart" (
  face: Face,
  picks: List<(u8, Bool)>,
) {
  characters = printable_characters()
  var whole = "", apart = ""
  for (pick, is_apart) in picks[..min(picks.size, 30)] {
    character = "{characters[pick % characters.size]}"
    whole.add(character)
    apart.add(if is_apart { unicode.nfd(character) } else { character })
  }

  results = [whole, apart].map(text => {
    Lettering(Carton(soap_with(face, Wording { heading: text, small_print: text })))
  })

  expect results[1] == results[0]
}

test "an accent is printed just when it makes a printable letter with the character before it" {
  set_time_limit(120s)
  for letter in printable_characters() {
    for number in 0x300..=0x36f {
      accent = Char.of(u32(number)) else panic("that's a character")
      whole = unicode.nfc("{letter}{accent}")
      is_printable = whole.chars.all(it => helvetica.code(it) is not none)
      expect on_back("{letter}{accent}")
        == if is_printable { on_back(whole) } else { :blank(:character(accent)) }
    }
  }
}

test "an accent that has no letter of its own, or a sign that looks like a letter, is refused" {
  for (text, refused) in [
    ("\u{301}e", '\u{301}'), ("e\n\u{301}", '\u{301}'), ("e\u{300}\u{301}", '\u{301}'),
    ("e\u{323}\u{302}", '\u{323}'), ("e\u{301}ł", 'ł'),
    // Unicode's normal forms would make Å, K and a semicolon of these.
    ("1 \u{212b}", '\u{212b}'), ("1 \u{212a}", '\u{212a}'), ("e\u{301}\u{37e}", '\u{37e}'),
  ] {
    expect on_back(text) == :blank(:character(refused))
  }
}

// This measures from the lines that the files have, and takes nothing from the rooms.
fn check_margins(design: Design) {
  carton = Carton(design)
  (dieline, lettering) = (Dieline(carton), Lettering(carton))
  edges = dieline.creases + dieline.cuts.flat_map(it => cuts.edges_of(it))
  for panel in carton.pattern.panels {
    lines = lettering.lines_on(panel.part)
    if lines is [first, ..] {
      expect names.name(design, panel.part).starts_with(first.text)
    }

    for line in lines {
      expect encloses(panel.outline, line.area.center())
      expect not carton.holes().any(hole => encloses(hole, line.area.center()))
      expect not edges.any(it => Rect.between(it.from, it.to).overlaps(line.area.grown(4000)))
    }
  }
}

test "every line is on its own face, 4 mm from every cut and crease" (design: Design) {
  check_margins(worded(design))
}

test "the same holds for each style of the soap's carton, with every face as full as it goes" {
  var full = worded(examples.soap)
  for face in Face.all {
    full.set_wording(face, Wording { ..full.wording(face), size: 48 })
  }

  for design in every_style(full) { check_margins(design) }
}

test "wording never changes the dieline, or what becomes of the window" (design: Design) {
  lettered = worded(design)
  other = Carton(Design { ..lettered, name: design.name, wordings: design.wordings })
  expect Dieline(other) == Dieline(Carton(lettered)) and other.window == Carton(lettered).window
}

test "any text at all is printed whole, or not at all" (design: Design) {
  lettering = Lettering(Carton(design))
  for face in Face.all {
    :printed(_, block) = lettering.of(face) else continue
    typed = "{design.wording(face).heading} {design.wording(face).small_print}"
    expect texts(block).join(" ").words().list() == typed.words().list()
  }
}
