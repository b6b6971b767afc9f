// Sorts of long lists.
import random
import shakeout { Options, Run, investigate, replay }
import ./helpers { divides, finding_in, is_needed_by, numbers }

test "one rule among 101 items is obeyed" {
  verdict = investigate(run => {
    order = run.sorted_with("a", numbers(101), (a, b) => a == 70 and b == 3)
    order.filter(n => n == 70 or n == 3)[0]
  })

  expect verdict is :steady(steady) and steady.result == 70
}

test "150 numbers are varied, and each stays behind its divisors" {
  verdict = investigate(run => {
    order = run.sorted_with("a", List.filled_by(150, i => i * 37 % 150 + 1), divides)
    numbers(150).sum(at => order[..at].count(earlier => divides(order[at], earlier)))
  })

  expect verdict is :steady(steady) and steady.result == 0 and steady.varied_sites == ["a"]
}

test "a chain of 1,000 items is put in order" {
  var run = Run.conventional()
  given = List.filled_by(1000, i => i * 37 % 1000)
  expect run.sorted_with("a", given, (a, b) => b == a + 1) == numbers(1000)
}

test "a chain takes only a few comparisons for each pair, however it's shuffled" {
  stride = each(1, 37, 501, 999)
  var run = Run.conventional(), count = 0
  _ = run.sorted_with("a", List.filled_by(1000, i => i * stride % 1000), (a, b) => {
    count += 1
    b == a + 1
  })

  expect count <= 4 * 1000 * 1000
}

fn first_step(edit run: Run, job_count: Size) -> Int {
  run.sorted_with("a", numbers(2 * job_count), is_needed_by)[0]
}

test "relying on which job goes first is reported, however many there are" {
  job_count = each(50, 75, 500)
  finding = finding_in(investigate(run => first_step(edit run, job_count)))
  expect finding.conventional == "returned 0"

  replayed = replay(finding.variations, run => first_step(edit run, job_count))
  expect replayed != 0 and replayed % 2 == 0
}

type TaskCount = Int where 0 <= it <= 1000

test "each answer obeys a random rule without a cycle, at any length" (
  count: TaskCount,
  seed: Int,
) {
  // Each task needs up to two lower ones, and -1 stands for none.
  var rng = random.new(seed), given = numbers(count)
  needs = given.map(task => [rng.between(-1, task - 1), rng.between(-1, task - 1)])
  rng.shuffle(edit given)

  _ = investigate(Options { runs: 2, seed }, run => {
    order = run.sorted_with("a", given, (a, b) => needs[b].has(a))
    expect order.sorted() == numbers(count)

    var done = Set.of([-1])
    for task in order {
      expect needs[task].all(needed => done.has(needed))
      done.add(task)
    }

    true
  })
}
