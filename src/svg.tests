import ./drawings { Frame, Part, Point, Words }
import ./sheets { Placed }

fn sheet_with(shapes: List<Shape>) -> Sheet {
  part = Part { name: "dial", width: 20.0, height: 30.0, shapes }
  Sheet { width: 40.0, height: 70.5, parts: [Placed { part, corner: Point { x: 5.0, y: 36.0 } }] }
}

test "a part is moved to its corner, on a sheet that's measured in millimeters" {
  expect of_sheet(sheet_with([:group("scale C", [])])) == """
    <svg xmlns="http://www.w3.org/2000/svg" width="40mm" height="70.5mm" viewBox="0 0 40 70.5" font-family="Helvetica, Arial, Liberation Sans, sans-serif" text-anchor="middle">
    <rect width="40" height="70.5" fill="#fff"/>
    <g id="dial" transform="translate(5 36)">
    <g class="scale C">
    </g>
    </g>
    </svg>

    """
}

fn source_of(shape: Shape) -> Text { element(shape, 0).xml().trim_end() }

test "cuts are solid, and folds are dashed" {
  (start, end) = (Point { x: 1.0, y: 2.0 }, Point { x: 3.0, y: 4.5 })
  expect source_of(:line(:cut, start, end))
    == `<path class="cut" d="M1 2L3 4.5" stroke="#777" stroke-width="0.1"/>`
  expect source_of(:line(:fold, start, end))
    == `<path class="fold" d="M1 2L3 4.5" stroke="#777" stroke-width="0.15" stroke-dasharray="2 1.5"/>`
  expect source_of(:circle(:cut, start, 7.0))
    == `<circle class="cut" cx="1" cy="2" r="7" fill="none" stroke="#777" stroke-width="0.1"/>`
}

test "text turns clockwise about its own place" {
  words = Words { text: "2", font: :numeral, ink: :red, at: Point { x: 7.0, y: 9.0 } }
  expect source_of(:words(Words { ..words, turn: 0.25 }))
    == `<text x="7" y="9" transform="rotate(90 7 9)" font-size="2.7" fill="#c0201a">2</text>`
  expect source_of(:words(Words { ..words, font: :title, ink: :black, is_centered: false }))
    == `<text x="7" y="9" text-anchor="start" font-size="2.7" font-weight="bold" fill="#000">2</text>`
}

test "cropped shapes are moved to their origin, and clipped to their frame" {
  frame = Frame { left: 135.0, top: -2.0, right: 282.0, bottom: 12.0 }
  expect source_of(:cropped(frame, Point { x: 135.0, y: 0.0 }, [:group("scale C", [])])) == """
    <clipPath id="frame0"><rect x="0" y="-2" width="147" height="14"/></clipPath>
    <g clip-path="url(#frame0)"><g transform="translate(-135 0)">
    <g class="scale C">
    </g>
    </g></g>
    """
}

test "enlarged shapes have thicker lines, longer dashes and larger letters, turned as before" {
  (start, end) = (Point { x: 1.0, y: 2.0 }, Point { x: 3.0, y: 4.5004 })
  words = Words { text: "2", font: :numeral, ink: :red, at: start, turn: 0.25 }
  shapes: List<Shape> = [
    :line(:fold, start, end),
    :circle(:cut, start, 7.0),
    :group("scale C", [:words(words)]),
  ]
  expect source_of(:enlarged(10.0, shapes)) == """
    <path class="fold" d="M10 20L30 45.004" stroke="#777" stroke-width="1.5" stroke-dasharray="20 15"/>
    <circle class="cut" cx="10" cy="20" r="70" fill="none" stroke="#777" stroke-width="1"/>
    <g class="scale C">
    <text x="10" y="20" transform="rotate(90 10 20)" font-size="27" fill="#c0201a">2</text>
    </g>
    """
}

test "each copy of a piece has an id of its own" {
  part = Part { name: "cursor 1/2", width: 20.0, height: 30.0, shapes: [] }
  placed = Placed { part, corner: Point { x: 8.0, y: 8.0 } }
  source = of_sheet(Sheet { width: 100.0, height: 100.0, parts: [placed, placed] })
  expect source.count(each(`id="cursor-1-of-2"`, `id="cursor-1-of-2-copy-2"`)) == 1
}
