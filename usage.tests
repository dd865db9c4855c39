import bytes

fn Usage.counted(self, node: Int) -> Int {
  if @nodes.find(u8(node)) is some(at) { @counts[at] } else { 0 }
}

test "a block's counters take 24 bytes" {
  sizes = [1024, 2048].map(count => bytes.memory_size(List.filled(count, Usage.new())) else 0)
  expect sizes[1] - sizes[0] == 1024 * 24
}

test "four users are counted exactly, whatever their numbers" {
  var usage = Usage.new()
  for node in [200, 3, 255, 0, 3, 200] { usage.record(u8(node), 5) }
  expect [200, 3, 255, 0].map(node => usage.counted(node)) == [10, 10, 5, 5]
  expect usage.forgotten_rounds() == 0
}

type Worker = u8 where it < 9

test "every use is counted or in a forgotten round, and no node loses more than one a round" (
  reports: List<(Worker, u8)>,
) {
  var usage = Usage.new(), exact = [0; 9]
  for (node, uses) in reports {
    usage.record(node, uses)
    exact[node] += uses
  }

  for node, uses in exact {
    expect 0 <= uses - usage.counted(node) <= usage.forgotten_rounds()
  }

  counted = usage.counts.sum(count => Int(count))
  expect counted + Int(usage.forgotten_rounds()) * nodes_per_round == exact.sum()
}

test "a report too large to count keeps the nodes in proportion" {
  var usage = Usage.new()
  usage.record(1, 1 << 31)
  usage.record(2, 1 << 40)
  expect usage.counted(2) == 1 << 31 and usage.counted(1) == 1 << 22
}

test "no reports overflow a counter, and halving ends in an idle block" (
  reports: List<(Worker, Size)>,
) {
  var usage = Usage.new()
  for (node, uses) in reports { usage.record(node, uses) }
  for _ in 0..34 + usage.scale() { usage.halve() }
  expect usage.is_idle()
}

test "four users are counted exactly up to 32 bits" {
  var usage = Usage.new()
  for node in [9, 8, 7, 6, 9, 8, 7, 6] { usage.record(u8(node), 1 << 30) }
  usage.record(9, (1 << 31) - 1)
  expect usage.counted(9) == u32.max_value() and usage.scale_and_rounds == 0
}

test "counters that have lost track stay at 0" {
  var usage = Usage { counts: [7, 0, 0, 0], scale_and_rounds: lost_scale * rounds_limit - 1 }
  (node, uses) = (u8(each(0, 9)), each(1, 1 << 56))
  for _ in 0..100 {
    usage.record(node, uses)
    expect usage.counts == [0; 4] and usage.forgotten_rounds() == 0
    usage.halve()
  }
}

test "optional counters take no more bytes, and even those that have lost track aren't none" {
  sizes =
    [1024, 2048].map(count => bytes.memory_size(List.filled(count, OptionalUsage.of(none))) else 0)
  expect sizes[1] - sizes[0] == 1024 * 24
  usage: Usage? = each(none, Usage.new(), Usage { scale_and_rounds: lost_scale * rounds_limit })
  expect OptionalUsage.of(usage).get() == usage
}
