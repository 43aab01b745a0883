// What a contributor says about a file. The service never looks inside one.

const name_chars = ascii_set_where(c => c is 'a'..='z' | 'A'..='Z' | '0'..='9' | '.' | '-' | '_')

// A model's name or a version. It's safe in a URL and in a file's name.
pub type Name = Text
  where is_name(it),
    "must be 1 to 64 letters, digits, dots, hyphens or underscores, and begin with a letter or a digit"

fn is_name(text: Str) -> Bool {
  first = text.bytes.first() else return false
  (first.is_letter() or first.is_digit())
    and text.size <= 64
    and text.bytes.all(c => name_chars.has(c))
}

expect is_name("CFSv2") and is_name("5.1") and is_name("GEM5_NEMO-b") and is_name("a".repeat(64))
expect not is_name(each("", "..", "-a", "a/b", "a b", "São", "a".repeat(65)))
