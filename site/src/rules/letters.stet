// Which letter a key acts as, whatever the keyboard's layout.
import unicode

// `key` is what it types, or else its name, and `code` is its place. The letter is in lower case.
pub fn letter_of(key: Str, code: Str) -> Text? {
  if key.char_count() != 1 { return none }
  if key[0] is 'a'..='z' | 'A'..='Z' { return key.lower_ascii() }

  // Some alphabets, such as Hindi's, write their vowels as marks.
  is_letter = key.chars.all(it => unicode.is_letter(it) or unicode.mark_category(it) is not none)
  if is_letter { code.strip_prefix("Key")?.lower_ascii() } else { none }
}

test letter_of {
  "s", "KeyD"       => "s"
  "M", "Semicolon"  => "m"
  "я", "KeyZ"       => "z"
  "Ы", "KeyS"       => "s"
  "ç", "KeyC"       => "c"
  "\u{947}", "KeyS" => "s"
  "ж", "Semicolon"  => none
  "я", ""           => none
  ";", "KeyZ"       => none
  "Dead", "KeyD"    => none
  "", "KeyD"        => none
}
