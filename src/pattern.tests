fn is_match(pattern: Str, name: Str) -> Bool { Pattern.new(pattern).matches(name) }

test is_match {
  "hood", "hood"                 => true
  "hood", "Hood"                 => false
  "hood", "hood-latch"           => false
  "bolt-*", "bolt-1"             => true
  "bolt-*", "bolt-"              => true
  "bolt-*", "eye-bolt-3"         => false
  "oil*pipe", "oil-pipe-to-pipe" => true
  "ab*ba", "aba"                 => false
  "*", ".cab/door"               => true
  "", "hood"                     => false
  "hoo?", "hood"                 => false
  "nut[12]", "nut1"              => false
  "nut[12]", "nut[12]"           => true
  `{a,b}.+`, `{a,b}.+`           => true
  `cab\*`, `cab\door`            => true
  "K*hler?", "Kühler?"           => true
}

// Tries every length for each star's run.
fn plain_match(pattern: [Char], name: [Char]) -> Bool {
  first = pattern.first() else return name.is_empty()
  if first != '*' {
    return name.first() == first and plain_match(pattern[1..], name[1..])
  }

  plain_match(pattern[1..], name) or (not name.is_empty() and plain_match(pattern, name[1..]))
}

fn every_word(letters: [Str], longest: Int) -> List<Text> {
  if longest == 0 { return [""] }
  shorter = every_word(letters, longest - 1)
  [""] + letters.flat_map(letter => shorter.map(rest => "{letter}{rest}"))
}

fn compare_all(patterns: [Text], names: [Text]) {
  for pattern in patterns {
    for name in names {
      expect (pattern, name, is_match(pattern, name))
        == (pattern, name, plain_match(pattern.char_list(), name.char_list()))
    }
  }
}

test "only a star is special, in every short pattern and name" {
  words = every_word(["*", "?", "\\", "a", "ü"], 4)
  compare_all(words, words)
}

test "several stars share out a name in any way that fits" {
  compare_all(every_word(["*", "a", "b"], 6), every_word(["a", "b"], 7))
}

test "many stars don't make a long name slow" {
  expect not is_match("*a".repeat(1000) + "*b*", "a".repeat(100_000))
}
