// Writes Go statements that update a word. Their inputs are named v0, v1, c0, c1 and so on.

// Puts a field in bits 6:4 of the word, and later one in bits 7:6.
pub fn around(word: Str, between: Str) -> Text {
  "{word} = {word}&^0x70 | (v0&7)<<4; {between}; {word} = {word}&^0xC0 | (v1&3)<<6"
}

// The collision of those two fields.
pub const overlap = "v0[2] and v1[0] are combined in bit 6"
