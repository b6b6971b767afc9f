// A test is wrongly called steady if the answer that would change it never comes up.
import shakeout { Run, investigate }
import ./helpers { finding_in }

fn numbers(size: Size) -> List<Int> { List.filled_by(size, n => n) }

test "an item that a sort's rule leaves free can pass two that it orders" {
  finding = finding_in(investigate(run => {
    run.sorted_with("a", [0, 1, 2], (a, b) => a == 0 and b == 1)[0]
  }))

  expect finding.varied == "returned 2"
}

test "a sort is varied even if a plain shuffle would hardly ever obey its rule" {
  expect investigate(run => run.sorted_with("a", numbers(40), (a, b) => b == a + 20)) is :depends(_)
  expect investigate(run => {
    run.sorted_with("a", numbers(61)[1..], (a, b) => a != b and b % a == 0)
  }) is :depends(_)
}
