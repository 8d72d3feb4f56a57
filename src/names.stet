// The kinds of text that callers choose.

// The id of an account or an exam, such as a roll number or "week-12". It has no capitals, so each
// id has one spelling.
pub type Handle = Text where is_handle(it), "must be 1 to 64 of a-z, 0-9 and -"

fn is_handle(text: Str) -> Bool {
  1 <= text.size <= 64 and text.bytes.all(byte => byte is 'a'..='z' | '0'..='9' | '-')
}

// A person's name, an exam's title or a topic.
pub type Label = Text where not it.is_blank() and it.size <= 300, "must be 1 to 300 bytes of text"

expect is_handle("jee27-0042") and is_handle("a".repeat(64))
expect not is_handle(each("", "Ann", "a/b", "a b", "ADMIN_TOKEN", "a".repeat(65)))
