// Names that people choose and that go in a URL's path. They're plain ASCII, so that two which look
// the same are the same.
pub type Identifier = Text
  where is_identifier(it), "must be 1 to 64 letters, digits, - or _, with dots only after the first"

pub fn is_identifier(text: Str) -> Bool {
  1 <= text.size <= 64
    and not text.starts_with(".")
    and text.bytes.all(byte => byte is 'a'..='z' | 'A'..='Z' | '0'..='9' | '-' | '_' | '.')
}

expect is_identifier("C-2026_04.1") and is_identifier("a".repeat(64))
expect not is_identifier(each("", "..", "a/b", "ann ", "аnn")) and not is_identifier("a".repeat(65))
