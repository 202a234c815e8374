// How each phrase reads, whatever its numbers are.
part of wording

pub spec fn is_number(word: [u8]) -> Bool {
  word.size > 0 and every c in word { c is '0'..='9' | '.' | '\'' | '"' }
}

// A number is one, with or without a ≈.
spec fn has_no_letters(word: [u8]) -> Bool {
  word.size > 0 and every c in word { c is not 'a'..='z' }
}

spec fn ends_in_number(words: [u8]) -> Bool {
  words.size > 0 and words[words.size - 1] is not 'a'..='z'
}

// Text that can stand beside "to" without being taken for another phrase.
spec fn is_end(words: [u8]) -> Bool {
  ends_in_number(words) and not words.has('t') and words[0] != 'e' and not words.starts_with("up")
}

pub proof fn ends_read_back(scale: Scale, number: [u8], amount: Int) {
  require is_number(number), value(scale, number) == amount

  claim at(scale, number) == exact(amount) and has_no_letters(number)
  claim at(scale, "≈" + number) == Bound { amount, is_rounded: true }
    and has_no_letters("≈" + number)
  claim low_bound(scale, "over " + number) == exact(amount + 1) and is_end("over " + number)
  claim high_bound(scale, "under " + number) == exact(amount - 1) and is_end("under " + number)
}

proof fn plain_end(scale: Scale, word: [u8]) {
  claim if has_no_letters(word) {
    is_end(word)
      and low_bound(scale, word) == at(scale, word)
      and high_bound(scale, word) == at(scale, word)
  }
}

pub proof fn phrases_read_back(scale: Scale, from: [u8], to: [u8]) {
  require has_no_letters(from) or is_end(from), has_no_letters(to) or is_end(to)

  claim if has_no_letters(from) { low_bound(scale, from) == at(scale, from) }
  claim if has_no_letters(to) { high_bound(scale, to) == at(scale, to) }
  claim if has_no_letters(from) {
    reading(scale, "exactly " + from + scale.suffix) == between(at(scale, from), at(scale, from))
  }

  claim if has_no_letters(to) {
    reading(scale, "up to " + to + scale.suffix) == between(exact(0), at(scale, to))
  }

  claim reading(scale, from + scale.suffix + " or more")
    == between(at(scale, from), exact(unlimited))
  claim if from.starts_with("over ") {
    reading(scale, from + scale.suffix) == between(low_bound(scale, from), exact(unlimited))
  }

  claim if to.starts_with("under ") {
    reading(scale, to + scale.suffix) == between(exact(0), high_bound(scale, to))
  }

  claim reading(scale, from + " to " + to + scale.suffix)
      == between(low_bound(scale, from), high_bound(scale, to)) by {
    prove (from + " to " + to).cut('t') == (from + " ", some("o " + to))
  }

  plain_end(scale, from)
  plain_end(scale, to)
}
