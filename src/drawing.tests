const square = "+---+\n|   |\n+---+\n"

test "a square's lines are the grid's border" {
  outline = trace_outline(square)
  expect outline.right == 127 and outline.bottom == 127
  expect outline.is_line == List.filled_by(cell_count, cell => grid.is_on_border(cell))
}

test "margins, line endings and the choice of characters make no difference" {
  text = each(
    "\n\n   #####  \n   #   #\n   #####\n\n",
    "\u{feff}+---+\r\n|   |\r\n+---+",
    "+---+\t\n|   |\r\r\n+---+\r",
    "┌───┐\n│\u{a0}\u{a0}\u{a0}│\n└───┘\n",
    "口口#\n#   #\n#口口\n",
  )

  expect trace_outline(text) == trace_outline(square)
}

test "an emoji is two marks, even if it's made of several characters" {
  expect trace_outline("👍🏽👍🏽#\n#   #\n#####") == trace_outline(square)
}

test "the blanks of Braille art aren't marks" {
  expect trace_outline("⣿⣿⣿⣿⣿\n⣿\u{2800}\u{2800}\u{2800}⣿\n⣿⣿⣿⣿⣿") == trace_outline(square)
}

test "a color code isn't taken for marks" {
  expect trace_outline("\u{1b}[31m{square}\u{1b}[0m") fails :has_control(1)
}

// Each kind of text that a terminal shows, and the plain marks and blanks that take up the same
// room.
table Glyph      | text: Str            | looks_like: Str {
  line_end       | "\n"                 | "\n"
  dos_line_end   | "\r\n"               | "\n"
  letter         | "o"                  | "#"
  accented       | "e\u{301}"           | "#"
  box_line       | "─"                  | "#"
  braille        | "⣿"                  | "#"
  wide           | "口"                 | "##"
  emoji          | "🥁"                 | "##"
  made_emoji     | "\u{2764}\u{fe0f}"   | "##"
  keycap         | "1\u{fe0f}\u{20e3}"  | "##"
  skin_tone      | "👍\u{1f3fd}"        | "##"
  joined         | "👩\u{200d}🎤"       | "##"
  flag           | "\u{1f1eb}\u{1f1f7}" | "##"
  space          | " "                  | " "
  no_break_space | "\u{a0}"             | " "
  braille_blank  | "\u{2800}"           | " "
  narrow_filler  | "\u{ffa0}"           | " "
  wide_space     | "\u{3000}"           | "  "
  wide_filler    | "\u{3164}"           | "  "
  zero_width     | "\u{200b}"           | ""
}

test "drawings that look alike have the same marks" (glyphs: List<Glyph>) {
  expect marks_in(glyphs.map(glyph => glyph.text).join(""))
    == marks_in(glyphs.map(glyph => glyph.looks_like).join(""))
}

test "a character that may move the cursor, or hide what follows, is refused" {
  code = each(0..0xa0)
  control = Char.of(u32(code)) else panic("it's a character")
  if control == '\n' or control is ' '..='~' { return }

  expect marks_in("#\n#{control}#") fails _
}

test "a drawing of any size is scaled to the grid" {
  large = "{"#".repeat(401)}\n" + "#{" ".repeat(399)}#\n".repeat(199) + "#".repeat(401)
  expect trace_outline(large) == trace_outline(square)
}

test "a drawing keeps its proportions" {
  wide = trace_outline("+-------+\n|       |\n+-------+")
  expect wide.right == 127 and wide.bottom == 64

  tall = trace_outline("+-+\n| |\n+-+")
  expect tall.right == 64 and tall.bottom == 127
}

test "marks that touch at a corner are joined by a straight line" {
  outline = trace_outline("#\n #")
  expect outline.is_line.count(is_line => is_line) == 128
  expect every y in 0..side { outline.is_line[grid.cell_at((64 * y + 63) / 127, y)] }
}

expect trace_outline("###\n###").is_line.all(is_line => is_line)

expect trace_outline("") fails :empty
expect trace_outline(" \n\n") fails :empty
expect trace_outline(" #\n") fails :empty
expect trace_outline("###\n#\t#\n###") fails :has_tab(2)

test "any text is traced or refused" (text: Text) {
  outline = trace_outline(text) catch _ { return }
  expect max(outline.right, outline.bottom) == side - 1
}
