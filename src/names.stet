// When two spellings are one name.

spec fn are_alike(a: Char, b: Char) -> Bool {
  a == b
    or (a is '\'' | '‘' | '’' and b is '\'' | '‘' | '’')
    or (a is '"' | '“' | '”' and b is '"' | '“' | '”')
    or (a is '-' | '\u{2010}'..='\u{2014}' and b is '-' | '\u{2010}'..='\u{2014}')
}

// The two differ at most in how their apostrophes, quotes and dashes were typed.
pub spec fn look_alike(a: Str, b: Str) -> Bool {
  left = a.char_list()
  right = b.char_list()
  left.size == right.size and every at in 0..left.size { are_alike(left[at], right[at]) }
}
