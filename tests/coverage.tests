// A test is wrongly called steady if the answer that would change it never comes up.
import shakeout { Options, Run, investigate }
import ./helpers { Task, comes_before, finding_in, is_linked, is_needed_by, numbers, obeys }

test "an item that a sort's rule leaves free can pass two that it orders" {
  finding = finding_in(investigate(run => {
    run.sorted_with("a", [0, 1, 2], (a, b) => a == 0 and b == 1)[0]
  }))

  expect finding.varied == "returned 2"
}

test "a sort is varied even if a plain shuffle would hardly ever obey its rule" {
  expect investigate(run => run.sorted_with("a", numbers(40), (a, b) => b == a + 20)) is :depends(_)
  expect investigate(run => {
    run.sorted_with("a", numbers(61)[1..], (a, b) => a != b and b % a == 0)
  }) is :depends(_)
}

const nan = 0.0 / 0.0

test "relying on the order of items whose keys are NaN is reported" {
  expect investigate(run => run.sorted_by("a", [1, 2, 3], _ => nan)) is :depends(_)
  expect investigate(run => [run.min_by("a", [1, 2, 3], _ => nan)]) is :depends(_)
  expect investigate(run => [run.max_by("a", [1, 2, 3], _ => nan)]) is :depends(_)
}

// Every order of these items.
fn orders_of(items: [Int]) -> List<List<Int>> {
  var orders: List<List<Int>> = [[]]
  for item in items {
    orders = orders.flat_map(order => {
      List.filled_by(order.size + 1, at => order[..at] + [item] + order[at..])
    })
  }

  orders
}

fn distinct_answers(ask: fn(edit Run) -> List<Int>) -> Set<List<Int>> {
  var seen = Set<List<Int>>()
  _ = investigate(Options { runs: 300 }, run => {
    seen.add(ask(edit run))
    true
  })

  seen
}

type TaskOfFew = Int where 0 <= it <= 3
type FewTasks = List<TaskOfFew> where it.size <= 4

test "the orders that come up are exactly those that obey the rule" (
  tasks: FewTasks,
  links: Set<(TaskOfFew, TaskOfFew)>,
) {
  given = tasks.map(task => Int(task))
  pairs = links.keys().map(((x, y)) => (Task(x), Task(y)))
  legal = orders_of(given).filter(order => obeys(order, (a, b) => is_linked(a, b, pairs)))
  expect distinct_answers(run => run.sorted_with("a", given, (a, b) => is_linked(a, b, pairs)))
    == Set.of(legal)
}

test "a true promise of a weak order loses none of them" (tasks: FewTasks, allows_equal: Bool) {
  items = numbers(tasks.size)
  seen = distinct_answers(run => {
    run.sorted_with(
      "a",
      items,
      (a, b) => tasks[a] < tasks[b] or (allows_equal and tasks[a] == tasks[b]),
      promises_weak_order: true,
    )
  })

  expect seen == Set.of(orders_of(items).filter(order => order.is_sorted_by(at => tasks[at])))
}

// A rule that links about one pair in eight, and puts the lower task first.
fn is_sparsely_linked(a: Int, b: Int, salt: u8) -> Bool {
  a < b and (a * a + 3 * b + a * b + salt) % 8 == 0
}

// Whether a chain of links leads from one task to a later one.
fn leads_to(from: Int, to: Int, salt: u8) -> Bool {
  var reached: List<Int> = [from]
  for task in from + 1..=to {
    if reached.any(earlier => is_sparsely_linked(earlier, task, salt)) { reached.push(task) }
  }

  reached.has(to)
}

type TaskOfMany = Int where 0 <= it < 30

test "relying on the order of two tasks is reported just if the rule leaves it open" (
  one: TaskOfMany,
  other: TaskOfMany,
  salt: u8,
) {
  (low, high) = (Int(min(one, other)), Int(max(one, other)))
  verdict = investigate(Options { runs: 500, max_narrowing_runs: 0 }, run => {
    order = run.sorted_with("a", numbers(30), (a, b) => is_sparsely_linked(a, b, salt))
    comes_before(low, high, order)
  })

  expect if leads_to(low, high, salt) { verdict is :steady(_) } else { verdict is :depends(_) }
}

type JobCount = Int where 2 <= it <= 80

test "any three steps of many jobs come up in each order that's legal, and no other" (
  job_count: JobCount,
  drawn: [u8; 3],
) {
  steps = numbers(2 * job_count)
  watched = Set.of(drawn.map(n => Int(n) % steps.size)).keys()
  legal = orders_of(watched).filter(order => obeys(order, is_needed_by))
  expect distinct_answers(
    run => run.sorted_with("a", steps, is_needed_by).filter(n => watched.has(n))
  ) == Set.of(legal)
}

const odd_numbers: List<F64> = [nan, -0.0, 0.0, 1.5, -1.0 / 0.0]

type OddNumber = Int where 0 <= it <= 4
type OddKeys = List<(OddNumber, OddNumber)> where it.size <= 4

// Plain code's answer is an accident just if it changes with the order of its input.
test "the answers that come up are those that plain code gives for some order of the items" (
  drawn: OddKeys,
) {
  keys = drawn.map(((major, minor)) => (odd_numbers[major], odd_numbers[minor]))
  items = numbers(keys.size)
  orders = orders_of(items)
  expect distinct_answers(run => run.sorted_by("a", items, at => keys[at]))
    == Set.of(orders.map(order => order.sorted_by(at => keys[at])))
  expect distinct_answers(run => [run.min_by("a", items, at => keys[at]) else -1])
    == Set.of(orders.map(order => [order.min_by(at => keys[at]) else -1].list()))
  expect distinct_answers(run => [run.max_by("a", items, at => keys[at]) else -1])
    == Set.of(orders.map(order => [order.max_by(at => keys[at]) else -1].list()))
}

test "every order of a listing comes up, and every candidate of a choice" {
  items = numbers(each(1..=4))
  expect distinct_answers(run => run.listing("a", items)) == Set.of(orders_of(items))
  expect distinct_answers(run => run.stable_listing("a", items)) == Set.of(orders_of(items))
  expect distinct_answers(run => [run.choose("a", items) else -1]).size == items.size
}
