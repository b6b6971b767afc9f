#!/bin/sh
# Pastes a report's "To replay it" line into a program, as a user would, and expects that program to
# compile and to reproduce the change. Then does the same with a survey's list to accept.
set -eu
folder=tmp/paste.$$
mkdir -p "$folder"
trap 'rm -rf "$folder"' EXIT

cat > "$folder/subject.stet" <<'END'
import shakeout { Run }

// These have every character up to U+07FF, and some later ones that source code refuses.
fn sites() -> List<Text> {
  characters = List.filled_by(0x800, n => "{Char.of(u32(n)) else ' '}").join("")
  ["GET /users/\{id}", "", "ends in \\", characters, "\u{201c}\u{2028}\u{202e}\u{2215}\u{10ffff}"]
}

// It takes a variation at every site to make this true, and two swaps at the last.
pub fn is_overturned(edit run: Run) -> Bool {
  firsts = sites().map(site => run.listing(site, [1, 2])[0])
  sorted = run.sorted_by("sort", [0, 1, 2, 3], n => n / 2)
  not firsts.has(1) and sorted == [1, 0, 3, 2]
}

// This has an accident at every site.
pub fn leaders(edit run: Run) -> List<Int> { sites().map(site => run.listing(site, [1, 2])[0]) }
END

cat > "$folder/report.stet" <<'END'
import shakeout
import ./subject { is_overturned }

fn main() {
  if shakeout.investigate(is_overturned) is :depends(finding) { Console.print("{finding}") }
}
END

stet run "$folder/report.stet" > "$folder/report.txt"
pasted=$(LC_ALL=C sed -n 's/^To replay it: //p' "$folder/report.txt")

cat > "$folder/replay.stet" <<END
import shakeout { Swap, Variation }
import ./subject { is_overturned }

fn main() {
  variations = $pasted
  Console.print("{shakeout.replay([], is_overturned)} {shakeout.replay(variations, is_overturned)}")
}
END

replayed=$(stet run "$folder/replay.stet")
[ "$replayed" = "false true" ] || { echo "expected: false true, got: $replayed"; exit 1; }

cat > "$folder/survey.stet" <<'END'
import shakeout
import ./subject { leaders }

fn main() { Console.print("{shakeout.survey(leaders)}") }
END

stet run "$folder/survey.stet" > "$folder/survey.txt"
pasted=$(LC_ALL=C sed -n '$s/^To accept from now on: //p' "$folder/survey.txt")

cat > "$folder/accept.stet" <<END
import shakeout { Options }
import ./subject { leaders }

fn main() {
  options = Options { accepted: $pasted }
  Console.print("{shakeout.check(options, leaders)}")
}
END

checked=$(stet run "$folder/accept.stet")
[ "$checked" = "[1, 1, 1, 1, 1]" ] || { echo "expected: [1, 1, 1, 1, 1], got: $checked"; exit 1; }
