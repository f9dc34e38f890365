// Keys for comparing names and plates as people read them.
import unicode

// This ignores case, spacing and characters that aren't drawn. Letters of two alphabets that look
// alike still count as different.
pub fn name_key(name: Str) -> Text {
  var drawn = ""
  for char in unicode.nfkc(name).chars {
    if not is_invisible(char) { drawn.push_char(char) }
  }

  unicode.name_key(unicode.words(drawn).join(" "))
}

// People write one plate in several ways.
pub fn plate_key(plate: Str) -> Text { name_key(plate).replace(" ", "").replace("-", "") }

fn is_invisible(char: Char) -> Bool {
  unicode.is_default_ignorable(char) or (unicode.category(char) is :control and not char.is_space())
}

expect name_key("Jo Ann") != name_key("Joann") and name_key("René") != name_key("Rene")
