import unicode

// What a person, a table, a column or a report is called.
pub type Name = Text
  where is_name(it),
    "must have 1 to 200 characters, with no control characters and no space at either end"

fn is_name(text: Str) -> Bool {
  1 <= text.char_count() <= 200
    and unicode.trim(text) == text
    and not text.char_list().any(char => char.is_unsafe_to_print())
}

expect is_name("sales.orders") and is_name("Umsätze je Woche") and is_name("é".repeat(200))
expect not is_name(each("", " ", "email ", "a\nb", "x".repeat(201)))
