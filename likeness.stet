// Says whether two runs of a test had the same result.

// A result that holds a NaN doesn't even equal itself, so two of those are compared as they print.
pub fn is_same_result<R: Equal + Shown>(a: R, b: R) -> Bool {
  if a == b { return true }
  a != a and b != b and with_entries_sorted("{a}") == with_entries_sorted("{b}")
}

// What has been read since a bracket opened, split at its commas.
type Bracket { is_unordered: Bool, entries: List<Text> = [""] }

fn Bracket.add(edit self, text: Str) { @entries[@entries.size - 1].add(text) }

fn Bracket.contents(self) -> Text {
  if @is_unordered {
    @entries.map(entry => entry.trim()).sorted().join(",")
  } else {
    @entries.join(",")
  }
}

// Sorts the entries of each Map and Set in a printed value, since `==` ignores their order. A type
// may print itself in any way, so its brackets needn't balance.
fn with_entries_sorted(printed: Str) -> Text {
  var outer = List<Bracket>(), inner = Bracket { is_unordered: false }, at = 0
  while at < printed.size {
    token = printed[at..at + token_size(printed[at..])]
    at += token.size
    match token {
      "(" | "[" | "\{" => {
        inner.add(token)
        is_unordered = printed[..at].ends_with("Map \{") or printed[..at].ends_with("Set \{")
        outer.push(replace(edit inner, Bracket { is_unordered }))
      }
      ")" | "]" | "}" => {
        if outer.pop() is some(around) { inner.add(replace(edit inner, around).contents()) }
        inner.add(token)
      }
      "," => inner.entries.push("")
      else => inner.add(token)
    }
  }

  outer.push(inner)
  outer.map(bracket => bracket.contents()).join("")
}

// A token is one character, or a whole literal, whose commas and brackets don't count.
fn token_size(text: Str) -> Size {
  if text.bytes is ['\'', _, '\'', ..] { return 3 }
  if not text.starts_with("\"") { return (text.decode_char(0) else panic("text is UTF-8")).1 }

  var at = 1
  while at < text.size and text[at] != '"' {
    at += if text[at] == '\\' { 2 } else { 1 }
  }

  min(at + 1, text.size)
}
