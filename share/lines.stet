// Keeps what people type from adding lines to an email.
import unicode

pub fn is_one_line(text: Str) -> Bool { not text.char_list().any(is_break_or_control) }

// Unicode has two line breaks that it doesn't count as control characters.
fn is_break_or_control(c: Char) -> Bool {
  c is '\u{0}'..='\u{1f}' | '\u{7f}'..='\u{9f}' | '\u{2028}' | '\u{2029}'
}

// Each run of line breaks and other control characters becomes a space.
pub fn flatten(text: Str) -> Text {
  unicode.split_where(text, is_break_or_control).filter(run => not run.is_empty()).join(" ")
}
