// Picks out parts by name. A star stands for any run of characters, or none, and every other
// character stands for itself.
import glob

pub type Pattern { escaped: Text }

// The library gives a meaning to a backslash and to a question mark too.
pub fn Pattern.new(text: Str) -> Pattern {
  Pattern { escaped: text.replace("\\", "\\\\").replace("?", "\\?") }
}

// Whether the whole name matches.
pub fn Pattern.matches(self, name: Str) -> Bool { glob.matches_wildcard(@escaped, name) }
