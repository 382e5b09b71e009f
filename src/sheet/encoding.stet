// Turns a file's bytes into text. Excel's plain CSV is in Windows-1252 on a French computer.
part of sheet

fn decode(bytes: [u8]) -> Text {
  if bytes.has(0) {
    fail Problem { line: 1, message: "this isn't CSV text: save it as CSV UTF-8" }
  }

  if bytes.utf8() is some(text) { return text }
  refuse_mixed_encodings(bytes)
  decode_windows(bytes)
}

// `bytes` aren't all UTF-8, so any part that is would be misread. The message gives the first line
// with the surer sign of that, if one has it.
fn refuse_mixed_encodings(bytes: [u8]) {
  lines = bytes.split('\n').list()
  at = lines.find_where(line => has_western_utf8(line))
    else lines.find_where(line => is_all_utf8_and_not_ascii(line))
    else return
  other = lines.find_where(line => line.utf8() is none) else panic("some line isn't UTF-8")
  fail Problem {
    line: other + 1,
    message: "this line isn't all UTF-8, but line {at + 1} has some: "
      + "check the accents, and save it as CSV UTF-8",
  }
}

// Whether the line has a byte-order mark, or an accent or other Western character in UTF-8. That
// counts even if the rest of the line isn't UTF-8.
fn has_western_utf8(line: [u8]) -> Bool {
  line.utf8_lossy().chars.any(c => {
    Int(c) is 0xA0..=0xFF | 0x300..=0x36F | 0xFEFF or (c != '�' and windows_characters.has(c))
  })
}

// Other UTF-8 only counts if its whole line is valid, since it can be chance: in Windows-1252, É
// and a no-break space have the bytes of ɠ.
fn is_all_utf8_and_not_ascii(line: [u8]) -> Bool { line.utf8() is not none and not line.is_ascii() }

// The characters for bytes 0x80 to 0x9F, where Windows-1252 differs from Latin-1. � is unused.
const windows_characters: List<Char> = "€�‚ƒ„…†‡ˆ‰Š‹Œ�Ž��‘’“”•–—˜™š›œ�žŸ".char_list()

fn decode_windows(bytes: [u8]) -> Text {
  var text = "", line = 1
  for byte in bytes {
    c = if byte is 0x80..=0x9F { windows_characters[byte - 0x80] } else { Char(byte) }
    if c == '�' {
      fail Problem {
        line,
        message: "this line isn't in UTF-8 or Windows-1252: save it as CSV UTF-8",
      }
    }

    if c == '\n' { line += 1 }
    text.push_char(c)
  }

  text
}
