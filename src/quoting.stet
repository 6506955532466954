import system

// Puts a path in quotes, with escapes for whatever could break a line or act on a terminal. Unlike
// a log's quoting, this never shortens it.
pub fn quoted(path: Str) -> Text {
  raw = system.raw_name_bytes(path)
  var text = "\"", at = 0
  while at < raw.size {
    if raw.decode_char(at) is some((character, size))
        and not character.is_unsafe_to_print()
        and character is not '\t' | '\n' {
      if character is '"' | '\\' { text.push('\\') }
      text.push_char(character)
      at += size
    } else {
      text.add("\\x{Int(raw[at]).hex(2)}")
      at += 1
    }
  }

  text + "\""
}

test quoted {
  "växel/a b.pdf"                       => `"växel/a b.pdf"`
  `a"b\c`                               => `"a\"b\\c"`
  "a\tb\nc"                             => `"a\x09b\x0ac"`
  system.decode_file_name([0xe5, 0x1b]) => `"\xe5\x1b"`
}
