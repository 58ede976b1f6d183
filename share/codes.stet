// An aircraft type or a trip number, as someone typed it.
pub type Code = Text where is_code(it.trim()), "Use up to 12 letters, digits and hyphens."

pub fn is_code(text: Str) -> Bool {
  1 <= text.size <= 12 and text.bytes.all(byte => byte is 'A'..='Z' | 'a'..='z' | '0'..='9' | '-')
}

// Saved codes are compared exactly, so each is saved in this one spelling.
pub fn tidy(code: Code) -> Text { code.trim().upper_ascii() }
