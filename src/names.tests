test "marks match just the others of their own group" {
  groups = ["'‘’", "\"“”", "-\u{2010}\u{2011}\u{2012}\u{2013}\u{2014}"]
  marks = "{groups.join("")}`´′\u{2033}ʼ‚„\u{2015}\u{2212}_"
  for a in marks.chars {
    for b in marks.chars {
      are_one = a == b or groups.any(group => group.chars.has(a) and group.chars.has(b))
      expect (a, b, name_key("O{a}Neill É") == name_key("o{b}NEILL é")) == (a, b, are_one)
    }
  }
}

expect name_key("IŞIK") != name_key("Işık")
