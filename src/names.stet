// When two spellings are one name.
import unicode

spec fn are_alike(a: Char, b: Char) -> Bool {
  a == b
    or (a is '\'' | '‘' | '’' and b is '\'' | '‘' | '’')
    or (a is '"' | '“' | '”' and b is '"' | '“' | '”')
    or (a is '-' | '\u{2010}'..='\u{2014}' and b is '-' | '\u{2010}'..='\u{2014}')
}

// The two differ at most in how their apostrophes, quotes and dashes were typed.
pub spec fn look_alike(a: Str, b: Str) -> Bool {
  left = a.char_list()
  right = b.char_list()
  left.size == right.size and every at in 0..left.size { are_alike(left[at], right[at]) }
}

table plain(c: Char) -> Char {
  '‘' or '’'              => '\''
  '“' or '”'              => '"'
  '\u{2010}'..='\u{2014}' => '-'
  else                    => c
}

fn with_plain_marks(name: Str) -> Text {
  claim result.char_list() == name.char_list().map(c => plain(c))

  if name.is_ascii() { return name }  // This is only quicker.
  Text.from_chars(name.char_list().map(c => plain(c)))
}

// Names are matched by this key, which ignores case and how their marks were typed.
pub fn name_key(name: Str) -> Text { unicode.name_key(with_plain_marks(name)) }

pub proof fn look_alikes_match(a: Str, b: Str) {
  claim if look_alike(a, b) { name_key(a) == name_key(b) }

  utf8_back(with_plain_marks(a), with_plain_marks(b))
}
