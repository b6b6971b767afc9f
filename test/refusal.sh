#!/bin/sh
# Gives each kind of run a list that's too long to sort, and reads the panic as a user would.
set -eu
folder=tmp/refusal.$$
mkdir -p "$folder"
trap 'rm -rf "$folder"' EXIT

cat > "$folder/main.stet" <<'END'
import shakeout { Run }

fn is_less(a: Int, b: Int) -> Bool {
  Log.line("compared a pair")
  a < b
}

fn sort_rows(edit run: Run) -> List<Int> {
  run.sorted_with("rows", List.filled_by(1001, n => 1000 - n), is_less)
}

// Only a varied run gets as far as the sort.
fn sort_if_varied(edit run: Run) -> List<Int> {
  if run.choose("coin", [0, 1]) == 0 { [] } else { sort_rows(edit run) }
}

fn main() {
  var run = Run.conventional()
  _ = match "{Env.args()[0]}" {
    "conventional" => sort_rows(edit run)
    "check" => shakeout.check(sort_rows)
    "varied" => shakeout.check(sort_if_varied)
    "replay" => shakeout.replay([], sort_rows)
    else => panic("no such kind of run")
  }
}
END

stet build "$folder/main.stet" --dev -o "$folder/main" > /dev/null

complain() { echo "$kind: $1"; tail "$folder/printed.txt"; exit 1; }

for kind in conventional check varied replay; do
  if "$folder/main" $kind 2> "$folder/printed.txt"; then complain "it wasn't refused"; fi
  if grep -q compared "$folder/printed.txt"; then complain "it wasn't refused at once"; fi
  for wanted in Panic '"rows"' 1001 1000 'Raise max_checked_size' 'promises_weak_order: true'; do
    grep -qw "$wanted" "$folder/printed.txt" || complain "the message lacks $wanted"
  done
done
