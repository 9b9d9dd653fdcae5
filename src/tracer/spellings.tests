// One word that's written in different ways.
import ../testing/go_code { findings, unfollowed, words }
import ../testing/updates { Update, Wording, put, statement }

fn program(parameters: Str, body: Str) -> Text {
  """
    type reg struct\{ w uint8 }
    func (r *reg) set(v uint8) \{ r.w = r.w&^7 | v&7 }
    {put}
    var out chan uint8
    var log func()
    var read func() uint8
    func f({parameters}, v0, v1, v2, v3 uint8, c0, c1, c2, c3 bool) \{ {body} }
    """
}

// Bits with a long description are named after their code, so the same bits may be written two
// ways.
fn report(code: Str, spellings: [Text]) -> List<Text> {
  expect unfollowed(code) is none
  (words(code) + findings(code)).map(line => {
    var plain = copy line
    for other in spellings[1..] {
      for after in ["&^", " |"] { plain = plain.replace(other + after, spellings[0] + after) }
    }

    plain
  })
}

// The plainest way to write the word is first.
table Word | parameters: Str        | spellings: Str {
  field    | "r *reg"               | "r.w (*r).w (r).w *&r.w"
  nested   | "d *struct\{ r *reg }" | "d.r.w (*d).r.w (*d.r).w (*(*d).r).w"
  local    | "r reg"                | "r.w (&r).w (r.w) (*&r).w"
  element  | "p *[2]uint8"          | "p[1] (*p)[1] (p)[1] *&p[1]"
}

type Spelling = Int where 0 <= it <= 3

// A field's value is a parameter, unless a call reads it in the same statement.
data Step { update: Update, is_read: Bool, target: Spelling, source: Spelling }
type Steps = List<Step> where it.size <= 4

test "the report doesn't depend on how the way to a word is written" (word: Word, steps: Steps) {
  spellings = word.spellings.words().map(each => copy each)
  var mixed = "", plain = ""
  for i, step in steps {
    input: Text? = if step.is_read { "read()" } else { none }
    wording = Wording { source: spellings[step.source], input }
    mixed.add("{statement(step.update, spellings[step.target], i, wording)}\n")
    plain.add("{statement(step.update, spellings[0], i, Wording { input })}\n")
  }

  expect report(program(word.parameters, mixed), spellings)
    == report(program(word.parameters, plain), spellings)
}

test "the report doesn't depend on how a setter's receiver is written" {
  call = each("(*r).set(v1)", "(&*r).set(v1)", "(*reg).set(&(*r), v1)")
  expect words(program("r *reg", "r.w = 0; r.set(v0); {call}"))
    == ["stored in r.w = 7:3 always 0, 2:0 v1[2:0]"]
}

test "a width may be declared by the diagram's name for a word, or as it's written" {
  code =
    "//bits:width {each("r.w", "(*r).w")}=4\nfunc f(r *struct\{ w uint8 }) uint8 \{ return (*r).w }"
  expect words(code) == ["result = 7:4 always 0, 3:0 r.w[3:0]"]
}
