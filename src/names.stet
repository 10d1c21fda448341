// The rules for a unit's name, whether it's in a plan or in a renaming. Two versions of a plan are
// matched by name, so differences that nobody can see are removed or refused.
import unicode

pub type Problem = direction_char(Char) | blank | control_char

// The text goes on from a subject, such as "the name".
pub Problem is Shown {
  fn text(self) -> Text {
    match self {
      :direction_char(char) => "has a text-direction character (U+{Int(char).hex(4).upper_ascii()})"
      :blank => "is blank"
      :control_char => "has a control character"
    }
  }
}

pub fn read(written: Str) -> Text {
  // This has to come first, since tidying would drop them.
  if written.char_list().first_where(is_direction_char) is some(char) {
    fail Problem.direction_char(char)
  }

  name = tidied(written)
  if name.is_empty() { fail Problem.blank }
  if name.char_list().any(char => char.is_unsafe_to_print()) { fail Problem.control_char }

  name
}

// These can't be seen, but they change the order in which the text around them is shown.
pub fn is_direction_char(char: Char) -> Bool {
  Int(char) is 0x061C | 0x200E | 0x200F | 0x202A..=0x202E | 0x2066..=0x2069
}

pub fn tidied(written: Str) -> Text {
  visible = unicode.split_where(written, unicode.is_default_ignorable).join("")
  unicode.nfc(unicode.words(visible).join(" "))
}

// One plan can't have both names, since they differ at most in case.
pub spec fn clash(one: Text, other: Text) -> Bool {
  unicode.name_key(one) == unicode.name_key(other)
}

// Two names clash if they have the same key.
pub fn clash_key(name: Str) -> Text { unicode.name_key(name) }
