// Writes Go statements that update a word. Their inputs are named v0, v1, c0, c1 and so on.

// Where a field of three bits begins in a byte.
pub type Offset = Int where 0 <= it <= 5
pub type FlagBit = Int where 0 <= it <= 6

pub type Update =
  | reset
  | join(Offset)
  | replace(Offset)    // It clears its place first.
  | by_setter(Offset)  // The same, by a setter such as `put`.
  | raise(FlagBit)     // A flag that's only ever set.
  | switch(FlagBit)    // One that's set or cleared.
  | send
  | log

pub const put = "func put(to *uint8, v uint8, at int) \{ *to = *to&^(7<<at) | (v&7)<<at }"

// How a test's program writes the parts of an update. # stands for the word.
pub data Wording {
  source: Text = "#",       // The word, where it's read.
  input: Text? = none,      // What's put in a field, if that isn't a parameter.
  setter: Text = "put(&#",  // A call, up to the field's value.
  send: Text = "out <- #",
  log: Text = "log()",
  aside: Text = "",  // It runs after the update, or just after a flag is set.
}

// For the update at position n in its function, which has the inputs of that number.
pub fn statement(update: Update, word: Str, n: Int, wording: Wording = Wording {}) -> Text {
  source = wording.source.replace("#", word)
  input = wording.input else "v{n}"
  aside = if wording.aside.is_empty() { "" } else { "; {wording.aside}" }
  match update {
    :reset => "{word} = 0{aside}"
    :join(at) => "{word} |= ({input}&7)<<{at}{aside}"
    :replace(at) => "{word} = {source}&^{7 << at} | ({input}&7)<<{at}{aside}"
    :by_setter(at) => "{wording.setter.replace("#", word)}, {input}, {at}){aside}"
    :raise(at) => "if c{n} \{ {word} = {source} | {1 << at}{aside} }"
    :switch(at) => "if c{n} \{ {word} |= {1 << at}{aside} } else \{ {word} &^= {1 << at} }"
    :send => wording.send.replace("#", source) + aside
    :log => wording.log + aside
  }
}

// Puts a field in bits 6:4 of the word, and later one in bits 7:6.
pub fn around(word: Str, between: Str) -> Text {
  "{word} = {word}&^0x70 | (v0&7)<<4; {between}; {word} = {word}&^0xC0 | (v1&3)<<6"
}

// The collision of those two fields.
pub const overlap = "v0[2] and v1[0] are combined in bit 6"
