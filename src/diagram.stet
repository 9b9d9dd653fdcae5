// Draws a word as a row of labeled boxes, with a legend below.
import unicode
import ./bit { Bit }
import ./layout { Run }
import ./sources { Sources, span }
import ./value { Value }

const bits_per_row = 16
const columns_per_bit = 4  // One of them is for a box's edge.
const least_room_for_text = 11

pub fn draw(word: Value, sources: Sources) -> List<Text> {
  var lines = List<Text>()
  row_width = min(word.shape.width, bits_per_row)
  for row in reverse 0..word.shape.width / row_width {
    low = row * row_width
    lines.append(draw_row(word.bits[low..low + row_width], low, sources))
  }

  lines + legend(word, sources)
}

fn draw_row(bits: [Bit], low: Int, sources: Sources) -> List<Text> {
  var ruler = ""
  for i in reverse 0..bits.size { ruler.add(" " + "{low + i}".pad_start(2) + " ") }

  boxes = layout.runs(bits).reversed()
  edges = boxes.map(run => "─".repeat(room_in(run)))
  [
    ruler.trim_end(),
    "┌{edges.join("┬")}┐",
    "│{boxes.map(run => label(run, sources)).join("│")}│",
    "└{edges.join("┴")}┘",
  ]
}

fn room_in(run: Run) -> Int { run.width * columns_per_bit - 1 }

// The fullest label that fits in the box.
fn label(run: Run, sources: Sources) -> Text {
  name = sources.name_run(run)
  room = room_in(run)
  (full, short) = if sources.is_collision(run) {
    ("!! collision !!", "!!")
  } else if sources.is_unknown(run) {
    ("? {name}", if room >= least_room_for_text { "? {name}" } else { "?" })
  } else if run.first is :input(wire) {
    (name, if wire.is_inverted or run.repeats { name } else { last_name(sources.of(wire).name) })
  } else {
    return List.filled(run.width, " {name} ").join(" ")
  }

  text = if unicode.display_width(full) <= room { full } else { unicode.truncate(short, room, "…") }
  unicode.center(text, room)
}

// Fields of one struct differ only after the dot.
fn last_name(name: Str) -> Str { name.cut_last('.').1 else name }

fn legend(word: Value, sources: Sources) -> List<Text> {
  layout.runs(word.own_bits()).reversed().map(run => {
    "{span(run.low, run.width).pad_start(6)}  {explain(run, sources)}"
  })
}

// Says in full what a run holds.
pub fn explain(run: Run, sources: Sources) -> Text {
  name = sources.name_run(run)
  if run.first.is_fixed() { return "always {name}" }
  if sources.is_collision(run) { return "unknown, collision: {name}" }
  if sources.is_unknown(run) { "unknown: {name}" } else { name }
}
