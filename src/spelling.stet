// What a name or a plate may be made of, and keys for comparing them as people read them.
import unicode

// No list of blank characters is complete, so this goes by what a name needs.
pub fn is_legible(text: Str) -> Bool {
  for char in text.chars {
    if not is_allowed(char) { return false }
  }

  true
}

// `what` is "name" or "plate".
pub fn what_is_allowed(what: Str) -> Text {
  "A {what} can have only letters, accents and other marks, digits, punctuation, spaces, and the joiners that some scripts need."
}

fn is_allowed(char: Char) -> Bool {
  // Korean's fillers are filed as letters, but are drawn as gaps.
  if unicode.is_letter(char) { return not unicode.is_default_ignorable(char) }
  category = unicode.category(char)
  is_mark = unicode.mark_category(char) is not none
  is_punctuation = category.label.starts_with("P")
  is_joiner = char is '\u{200c}' | '\u{200d}'
  is_mark or is_punctuation or is_joiner or category is :decimal_number | :space_separator
}

// This ignores case, spacing and characters that aren't drawn. Letters of two alphabets that look
// alike still count as different.
pub fn name_key(name: Str) -> Text {
  var drawn = ""
  for char in unicode.nfkc(name).chars {
    if not is_invisible(char) { drawn.push_char(char) }
  }

  unicode.name_key(unicode.words(drawn).join(" "))
}

// People write one plate in several ways.
pub fn plate_key(plate: Str) -> Text { name_key(plate).replace(" ", "").replace("-", "") }

// An earlier build could save any character, and one that's no longer allowed may be blank.
fn is_invisible(char: Char) -> Bool {
  unicode.is_default_ignorable(char) or not (is_allowed(char) or char.is_space())
}

expect name_key("Jo Ann") != name_key("Joann") and name_key("René") != name_key("Rene")
