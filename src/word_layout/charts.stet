// One word's layout, with the fields that all of the package's functions put in it.
import ../bits/bit { Position, is_set }
import ../bits/diagram { LabeledBox }
import ../bits/layout { Span }
import ../bits/sources { span }

// It has several functions if they gave it one name.
pub data Field { name: Text, functions: List<Text>, bits: Span }

fn Field.title(self) -> Text { "{@name} ({@functions.join(", ")})" }

pub data Chart {
  width: Int,
  fields: List<Field>,  // By top bit, highest first.
  settable: u64,        // The bits that some code that's traced may set.
  is_complete: Bool,
}

// What a position is used for. Fields go by their places in the chart's list.
type Use = always_zero | no_field | fields(List<Size>)

spec fn covers(field: Field, at: Int) -> Bool {
  field.bits.low <= at < field.bits.low + field.bits.width
}

pub spec fn share_a_bit(a: Field, b: Field) -> Bool {
  any at: Int { covers(a, at) and covers(b, at) }
}

fn Chart.use_of(self, at: Position) -> Use {
  // A bit is only always 0 if nothing may set it, and no code has been missed.
  claim (result is :always_zero)
    == (@is_complete
      and not has_bit(@settable, at)
      and every field in @fields { not covers(field, at) })

  var owners = List<Size>()
  for index, field in @fields {
    if field.bits.meets(Span { low: at, width: 1 }) { owners.push(index) }
  }

  if not owners.is_empty() { return :fields(owners) }
  if @is_complete and not is_set(@settable, at) { :always_zero } else { :no_field }
}

// Groups the neighboring positions that have one use. The lowest are first.
fn Chart.stretches(self, within: Span) -> List<(Span, Use)> {
  var found = List<(Span, Use)>()
  for at in within.low..within.low + within.width {
    used = @use_of(at)
    if edit found.last() is some(last) and last.1 == used {
      last.0.width += 1
    } else {
      found.push((Span { low: at, width: 1 }, used))
    }
  }

  found
}

pub fn Chart.draw(self) -> List<Text> {
  boxes = diagram.draw_rows(@width, row => {
    @stretches(row)
      .map(((bits, used)) => LabeledBox { width: bits.width, label: @label(used, bits.width) })
  })

  boxes + @legend()
}

fn Chart.label(self, used: Use, width: Size) -> Text {
  match used {
    :always_zero => diagram.repeated_label("0", width)
    :no_field => diagram.repeated_label(" ", width)
    :fields([only]) => diagram.fit(@fields[only].name, diagram.last_name(@fields[only].name), width)
    :fields(_) => diagram.collision_label(width)
  }
}

fn Chart.legend(self) -> List<Text> {
  var entries = @fields.map(field => (field.bits, field.title()))
  for (bits, used) in @stretches(Span { low: 0, width: @width }) {
    match used {
      :always_zero => entries.push((bits, "always 0"))
      :no_field => entries.push((bits, "no field"))
      :fields(_) => {}
    }
  }

  entries.sorted_by(entry => -entry.0.high()).map(((bits, text)) => diagram.legend_line(bits, text))
}

// A line for each pair of fields that share a bit.
pub fn Chart.collisions(self) -> List<Text> {
  claim every j in 0..@fields.size {
    every i in 0..j {
      if share_a_bit(@fields[i], @fields[j]) { result.has(collision_line(@fields[i], @fields[j])) }
    }
  }

  var lines = List<Text>()
  for index, first in @fields {
    invariant every j in 0..@fields.size {
      every i in 0..min(j, index) {
        if share_a_bit(@fields[i], @fields[j]) { lines.has(collision_line(@fields[i], @fields[j])) }
      }
    }

    lines.append(collisions_with(first, @fields[index + 1..]))
  }

  lines
}

fn collisions_with(first: Field, others: [Field]) -> List<Text> {
  claim every second in others {
    if share_a_bit(first, second) { result.has(collision_line(first, second)) }
  }

  var lines = List<Text>()
  for second in others {
    if first.bits.meets(second.bits) { lines.push(collision_line(first, second)) }
  }

  lines
}

pub fn collision_line(first: Field, second: Field) -> Text {
  low = max(first.bits.low, second.bits.low)
  width = min(first.bits.high(), second.bits.high()) - low + 1
  noun = if width == 1 { "bit" } else { "bits" }
  "collision: {first.title()} and {second.title()} share {noun} {span(low, width)}"
}
