// Keeps a text on one line, and free of the characters that command a terminal or change the
// direction of text.

part of overloads

// Backslashes are left alone, so that a type such as `App\User` stays readable. Two texts can
// therefore come out the same, and the result is only for display.
fn escaped(take text: Text) -> Text {
  claim controls_in(result).is_empty()

  if not text.chars.any(needs_escape) { return text }

  var shown = ""
  for c in text.chars {
    invariant controls_in(shown).is_empty()

    match c {
      '\n' => shown.add(`\n`)
      '\r' => shown.add(`\r`)
      '\t' => shown.add(`\t`)
      _ if needs_escape(c) => shown.add("\\u\{{Int(c).hex(1)}\}")
      else => shown.push_char(c)
    }
  }

  shown
}

// Char.is_unsafe_to_print would also catch the code points that stand for a file name's invalid
// bytes, which are shown as they are.
fn needs_escape(c: Char) -> Bool {
  c is '\u{0}'..='\u{1f}' | '\u{7f}'..='\u{9f}' | '\u{2028}' | '\u{2029}'
    or c is '\u{61c}' | '\u{200e}' | '\u{200f}' | '\u{202a}'..='\u{202e}' | '\u{2066}'..='\u{2069}'
}

proof fn controls_of_join(a: [u8], b: [u8]) {
  about controls_in(a + b)
  claim if is_utf8(a) { controls_in(a + b) == controls_in(a) + controls_in(b) }
}

proof fn printable_has_no_controls(text: [u8]) {
  about controls_in(text)
  claim if every b in text { 0x20 <= b < 0x7f } { controls_in(text).is_empty() }
}
