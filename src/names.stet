// The names that the billing office gives to its meters and properties.

pub type MeterNumber = Text where is_name(it)
pub type PropertyId = Text where is_name(it)

pub fn is_name(text: Str) -> Bool {
  1 <= text.size <= 40
    and text.bytes.all(c => c is 'A'..='Z' | 'a'..='z' | '0'..='9' | '-' | '_' | '.' | '/')
}
