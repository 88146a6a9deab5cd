import unicode

// What a person, a table, a column or a report is called.
pub type Name = Text
  where is_name(it),
    "must have 1 to 200 characters, with no control characters and no space at either end"

fn is_name(text: Str) -> Bool {
  1 <= text.char_count() <= 200
    and unicode.trim(text) == text
    and not text.char_list().any(char => char.is_unsafe_to_print())
}

expect is_name("sales.orders") and is_name("Umsätze je Woche") and is_name("é".repeat(200))
expect not is_name(each("", " ", "email ", "a\nb", "x".repeat(201)))

// What a new column or its table is called. A format character is mostly invisible, so one column
// could be registered twice. Older columns may have one, so a search takes any Name.
pub type ColumnName = Name
  where not it.char_list().any(char => unicode.category(char) == :format),
    "must have no format characters, such as a byte order mark"

// Free text, such as a reason. Postgres can't store a NUL.
pub type Note = Text where it.char_count() <= 1_000, not it.has(0), "must have no NUL character"

expect Note.of("é".repeat(1_000)) is not none and Note.of("x".repeat(1_001)) is none

// A kind of sensitive data, such as "pii". It has one spelling, so a search for it misses nothing.
pub type Label = Text where is_label(it), "must be 1 to 50 of a-z, 0-9, - and _"

fn is_label(text: Str) -> Bool {
  1 <= text.size <= 50 and text.bytes.all(byte => byte is 'a'..='z' | '0'..='9' | '-' | '_')
}

expect is_label("pii") and is_label("gdpr-9_health")
expect not is_label(each("", "PII", "a b", "x".repeat(51)))
