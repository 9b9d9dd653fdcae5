// Traces each function that writes a word, and gathers their fields into one chart.
import ./charts { Chart, Field }
import ./stores { Piece }
import ./syntax { WordCode }
import ./tracer
import ./widths { Declaration }

pub data Survey { chart: Chart }

pub fn of(word: WordCode, declarations: [Declaration]) -> Survey {
  var fields = List<Field>(), settable: u64 = 0
  for writer in word.writers {
    watched = tracer.watch(word.functions, writer.function, declarations)
    var pieces = List<Piece>()
    own = watched.stores.filter(store => store.path.size == 1)
    for effect in stores.effects(own, watched.mixes, watched.sources) {
      settable |= effect.settable
      pieces.extend(effect.pieces)
    }

    function = word.functions[writer.function].site.text
    for piece in stores.fields_of(pieces) {
      fields.push(Field { name: piece.reading.name, functions: [function], bits: piece.bits })
    }
  }

  fields.sort_by(field => -field.bits.high())
  Survey { chart: Chart { width: word.shape.width, fields, settable, is_complete: true } }
}
