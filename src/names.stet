// The words that clients choose. Their limits are part of their types, so each is checked once,
// where it's read from a request or from the disk.
import ./rejection { Rejection }

// Identifies a picture, a territory, a customer or an order. It has just one spelling, so that two
// names that look alike can't stand for different things.
pub type Name = Text where is_name(it)

pub type Tag = Text where 1 <= it.size <= 64 and is_printable(it)
pub type Caption = Text where 1 <= it.size <= 2_000 and is_caption_text(it)

pub fn parse_name(word: Str) -> Name {
  Name.of(word) else fail Rejection(:bad, "a name is 1 to 64 of a-z 0-9 - _ .")
}

fn is_name(text: Str) -> Bool {
  1 <= text.size <= 64 and text.bytes.all(c => c is 'a'..='z' | '0'..='9' | '-' | '_' | '.')
}

fn is_printable(text: Str) -> Bool { not text.chars.any(c => c.is_unsafe_to_print()) }

fn is_caption_text(text: Str) -> Bool {
  not text.chars.any(c => c.is_unsafe_to_print() and not is_direction_mark(c))
}

// Hebrew and Arabic need these. Each acts as an unseen letter, and can't reverse the text after it
// as an override can.
fn is_direction_mark(c: Char) -> Bool { c is '\u{200e}' | '\u{200f}' | '\u{61c}' }
