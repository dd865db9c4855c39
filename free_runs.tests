import random

fn gap_of(lines: u32, number: u32) -> Gap { Gap { run: Run { start: 0, lines, number } } }

test "a steady turnover needs no more records" {
  var runs = FreeRuns.new()
  for turn in 0..1000 { _ = runs.unfile(runs.file(gap_of(u32(1 + turn * 7), 1))) }
  expect runs.records.size == 2 and runs.long_runs.is_empty()
}

test "a list keeps its other runs, whichever one is taken out" {
  var runs = FreeRuns.new()
  var ids = List.filled_by(3, number => runs.file(gap_of(9, u32(number))))
  _ = runs.unfile(ids.remove(each(0..3)))
  for id in reverse ids {
    expect runs.longest() == 9 and runs.best_fit(5) == id
    _ = runs.unfile(id)
  }

  expect runs.longest() == 0 and runs.best_fit(1) is none
}

test "it gives all the runs that are filed, however many records are spare" (seed: u32) {
  var rng = random.new(seed), runs = FreeRuns.new()
  var gaps = List.filled_by(40, number => {
    gap_of(u32([1, 64, short_limit - 2][rng.below(3)] + rng.below(4)), u32(number))
  })

  var ids = gaps.map(gap => runs.file(gap))
  while not ids.is_empty() {
    at = rng.below(ids.size)
    expect runs.unfile(ids.remove(at)) == gaps.remove(at)
    expect runs.all().sorted_by(gap => gap.run.number) == gaps
  }
}
