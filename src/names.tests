// This is written out, so that a change in what the library calls unsafe is noticed too.
fn is_refused_everywhere(code: Int) -> Bool {
  match code {
    0..=0x1f | 0x7f..=0x9f => true             // control characters
    0x2028 | 0x2029 => true                    // the line and paragraph separators
    0x202a..=0x202e | 0x2066..=0x2069 => true  // embeddings, overrides and isolates
    0x10fe80..=0x10feff => true                // what stands for bytes that aren't UTF-8
    else => false
  }
}

test "a caption may have any printable character or direction mark, and a tag has no marks" {
  var misjudged = List<Text>()
  for code in 0..=0x10ffff {
    c = Char.of(u32(code)) else continue
    text = "a{c}b"
    is_refused = is_refused_everywhere(code)
    is_mark = code is 0x200e | 0x200f | 0x61c
    if (Caption.of(text) is none) != is_refused { misjudged.push("caption {code.hex(4)}") }
    if (Tag.of(text) is none) != (is_refused or is_mark) { misjudged.push("tag {code.hex(4)}") }
  }

  expect misjudged == []
}
