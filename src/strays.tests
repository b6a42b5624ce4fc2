import random
import server/scenarios { CommandResult, run_command }
import ./layout { frame, layout_of, point, square }
import ./main { heading, with_tool }
import ./places { Place, spread }
import ./shapes { Shape }

const captioned = "#########\n#       #\n#       #\n#       #\n#########\n\ngoatskin\n"

const broken_frame = """
   ___________ ____
  /                \\
  |     +----+     |
  |     |    |     |
  |     +----+     |
  \\________________/
  """

fn is_warning(stderr: Str) -> Bool {
  stderr.lines().size == 1
    and ["aren't part of this skin's rim", "--size", "--show"].all(words => stderr.contains(words))
}

test "marks are stray if they stand apart or are a broken rim, but not as a hole, tail or room" {
  (text, strike, has_strays) = each(
    ("{square}\n\nlid", point(50.0, 25.0), true),
    (frame, point(50.0, 50.0), true),
    ("### ###\n#     #\n# ### #\n# # # #\n#######", point(50.0, 75.0), true),
    ("#####\n#   #\n### #\n# #\n### #\n#   #\n#####", point(25.0, 50.0), true),
    ("#######\n#     #\n# ### #\n# # # #\n#######", point(50.0, 75.0), false),
    (frame, point(12.0, 50.0), false),
    ("#########\n#   #\n#####", point(25.0, 50.0), false),
    ("#####\n#   #\n#####\n     #", point(25.0, 30.0), false),
    ("#######\n# # # #\n#######", point(50.0, 50.0), false),
    ("#######\n#######\n### ###\n#######\n#######", point(50.0, 50.0), false),
  )

  expect are_in(drawing.trace_outline(text), layout_of(text, strike)) == has_strays
}

test "a caption or a broken outer rim brings a warning, and the same tones" with scenarios {
  (text, options, tension, tone) = each(
    (captioned, "--strike 30,25 --note A2", "704.7", "110.00\t1.000\tA2\t+0"),
    (broken_frame, "--strike 45,55", "2000.0", "477.90\t1.000\tA#4\t+43"),
  )

  with_tool(() => {
    listed = run_command("tones - {options} --count 1", input: text)
    expect listed.stdout == "tension {tension} N/m\n{heading}1\t{tone}\t0\n"
    expect listed.exit_code == 0 and is_warning(listed.stderr)
  })
}

test "no built-in shape brings a warning" with scenarios {
  with_tool(() => {
    result = run_command("play - -o out.wav --seconds 0.001", input: each(Shape.all).drawing())
    expect result == CommandResult {}
  })
}

// The model. It works on a drawing's characters, which go from the top left to `right` and
// `bottom`.
data Scribble { marks: Set<Place>, right: Int, bottom: Int }

// A box's left, top, width and height. With no width or no height, it's a line or a dot.
type Rectangle = [Int; 4]

fn Scribble.of(boxes: [Rectangle]) -> Scribble {
  var marks = Set<Place>(), right = 0, bottom = 0
  for [left, top, width, height] in boxes {
    for x in left..=left + width { marks.extend([(x, top), (x, top + height)]) }
    for y in top..=top + height { marks.extend([(left, y), (left + width, y)]) }
    (right, bottom) = (max(right, left + width), max(bottom, top + height))
  }

  Scribble { marks, right, bottom }
}

fn Scribble.drawing(self) -> Text {
  rows = List.filled_by(@bottom + 1, y => {
    List.filled_by(@right + 1, x => if @marks.has((x, y)) { "#" } else { " " }).join("")
  })

  rows.join("\n")
}

fn Scribble.has_strays(self, strike: Place) -> Bool {
  room = spread(strike, false, place => not @marks.has(place))
  outside = spread((-1, -1), false, ((x, y)) => {
    -1 <= x <= @right + 1 and -1 <= y <= @bottom + 1 and not @marks.has((x, y))
  })

  [left, right, above, below] = [(-1, 0), (1, 0), (0, -1), (0, 1)].map(((across, down)) => {
    ray = List.filled_by(20, at => (strike.0 + at * across, strike.1 + at * down))
    @has_stray_on(ray, room, outside)
  }) else panic("there are four directions")

  @marks.any(mark => not @group_borders(mark, room)) or (left and right) or (above and below)
}

fn Scribble.group_borders(self, mark: Place, room: [Place]) -> Bool {
  spread(mark, true, place => @marks.has(place)).any(((x, y)) => {
    [(x - 1, y), (x + 1, y), (x, y - 1), (x, y + 1)].any(place => room.has(place))
  })
}

// Going out from the strike, whether the room's last blank is followed by the outside and a mark.
fn Scribble.has_stray_on(self, ray: [Place], room: [Place], outside: [Place]) -> Bool {
  last_blank = ray.find_last_where(place => room.has(place)) else panic("it starts in the room")
  last_mark = ray.find_last_where(place => @marks.has(place)) else panic("the room has walls")
  ray[last_blank..last_mark].any(place => outside.has(place))
}

// The drawing is a room with its corner at the top left, and some boxes, lines and dots.
test "there's a warning just if the model finds stray marks" with scenarios {
  var rng = random.new(each(0..100))
  (width, height) = (2 + rng.below(14), 2 + rng.below(8))
  var boxes: List<Rectangle> = [[0, 0, width, height]]
  for _ in 0..3 {
    boxes.push([rng.below(12), rng.below(7), rng.below(6), rng.below(4)])
  }

  scribble = Scribble.of(boxes)
  (x, y) = (1 + rng.below(width - 1), 1 + rng.below(height - 1))
  if scribble.marks.has((x, y)) { return }

  has_strays = scribble.has_strays((x, y))
  strike = "{100.0 * F64(x) / F64(scribble.right)},{100.0 * F64(y) / F64(scribble.bottom)}"
  with_tool(() => {
    options = "--strike {strike} --seconds 0.001 --damping 0 --mallet hard"
    result = run_command("play - -o out.wav {options}", input: scribble.drawing())
    expect result.exit_code == 0
    expect if has_strays { is_warning(result.stderr) } else { result.stderr == "" }
  })
}
