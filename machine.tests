fn pair(size: Int, costs: [Int]) -> List<Node> {
  [Node { size: 128, costs: [10, 20] }, Node { size, costs: copy costs }]
}

test "a cost is read from the worker's row" {
  machine = Machine.new(pair(0, [35, 10]))
  expect machine.cost(0, 1) == 20 and machine.cost(1, 0) == 35
  expect machine.capacities == [2, 0]
}

test "the limits themselves are accepted" {
  expect Machine.new(pair(max_node_size, [0, 65_535])).capacities[1] == u32.max_value()
  node = Node { size: 64, costs: List.filled(256, 10) }
  expect Machine.new(List.filled(256, node)).capacities.size == 256
}

test "a machine that can't be built says which node is wrong" {
  expect Machine.new([]) fails :node_count(0)
  expect Machine.new(List.filled(257, Node { size: 64, costs: [] })) fails :node_count(257)
  expect Machine.new(pair(each(-64, 65, max_node_size + 64), [20, 10])) fails :node_size(1)
  expect Machine.new(pair(64, [20])) fails :cost_count(1)
  expect Machine.new(pair(64, [each(-1, 65_536), 10])) fails :cost_range(1)
}

expect [0, 1, 64, 65].map(size => lines_for(size)) == [1, 1, 1, 2]
