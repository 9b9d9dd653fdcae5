// Draws a word as a row of labeled boxes, with a legend below.
import unicode
import ./layout { Run, Span }
import ./sources { Sources, span }
import ./value { Value }

const bits_per_row = 16
const columns_per_bit = 4  // One of them is for a box's edge.
const least_room_for_text = 11

// Neighboring bits that share a label, which has to fill the room in the box.
pub data LabeledBox { width: Size, label: Text }

pub fn draw(word: Value, sources: Sources) -> List<Text> {
  boxes = draw_rows(word.shape.width, row => {
    layout.runs(word.bits[row.low..row.low + row.width])
      .map(run => LabeledBox { width: run.width, label: label(run, sources) })
  })

  boxes + legend(word, sources)
}

// `boxes_in` gives a row's lowest box first.
pub fn draw_rows(width: Int, boxes_in: fn(Span) -> List<LabeledBox>) -> List<Text> {
  var lines = List<Text>()
  row_width = min(width, bits_per_row)
  for index in reverse 0..width / row_width {
    row = Span { low: index * row_width, width: row_width }
    lines.append(draw_row(row, boxes_in(row).reversed()))
  }

  lines
}

fn draw_row(row: Span, boxes: [LabeledBox]) -> List<Text> {
  var ruler = ""
  for at in reverse row.low..row.low + row.width { ruler.add(" " + "{at}".pad_start(2) + " ") }

  edges = boxes.map(each => "─".repeat(room_in(each.width)))
  [
    ruler.trim_end(),
    "┌{edges.join("┬")}┐",
    "│{boxes.map(each => each.label).join("│")}│",
    "└{edges.join("┴")}┘",
  ]
}

fn room_in(width: Int) -> Int { width * columns_per_bit - 1 }

fn label(run: Run, sources: Sources) -> Text {
  if sources.is_collision(run) { return collision_label(run.width) }
  name = sources.name_run(run)
  if sources.is_unknown(run) {
    short = if room_in(run.width) >= least_room_for_text { "? {name}" } else { "?" }
    return fit("? {name}", short, run.width)
  }

  :input(wire) = run.first else return repeated_label(name, run.width)
  short = if wire.is_inverted or run.repeats { name } else { last_name(sources.of(wire).name) }
  fit(name, short, run.width)
}

pub fn collision_label(width: Int) -> Text { fit("!! collision !!", "!!", width) }

// Has the character once for each bit.
pub fn repeated_label(character: Str, width: Size) -> Text {
  List.filled(width, " {character} ").join(" ")
}

// The fullest label that fits in a box of so many bits.
pub fn fit(full: Str, short: Str, width: Int) -> Text {
  room = room_in(width)
  text = if unicode.display_width(full) <= room { full } else { unicode.truncate(short, room, "…") }
  unicode.center(text, room)
}

// Fields of one struct differ only after the dot.
pub fn last_name(name: Str) -> Str { name.cut_last('.').1 else name }

fn legend(word: Value, sources: Sources) -> List<Text> {
  layout.runs(word.own_bits())
    .reversed()
    .map(run => legend_line(Span { low: run.low, width: run.width }, explain(run, sources)))
}

pub fn legend_line(bits: Span, text: Str) -> Text {
  "{span(bits.low, bits.width).pad_start(6)}  {text}"
}

// Says in full what a run holds.
pub fn explain(run: Run, sources: Sources) -> Text {
  name = sources.name_run(run)
  if run.first.is_fixed() { return "always {name}" }
  if sources.is_collision(run) { return "unknown, collision: {name}" }
  if sources.is_unknown(run) { "unknown: {name}" } else { name }
}
