import system { FakeLog, FakeStdout }

test "the busy buffers follow the job, and the others stay" {
  var stdout = FakeStdout.new()
  code = with Console = edit stdout, Log = FakeLog.new() { main() }
  expect code == 0
  expect stdout.out.utf8_lossy() == """
    At the start:
      ring       on [0]
      vectors    on [0, 1, 2, 3]
      netlist    on [0]
      waveforms  on [1]
      log        on [0]
    Period 1: netlist moves from node 0 to 3
      saving 4,400,000 for a copy of 344,064
    Period 2: waveforms moves from node 1 to 2
      saving 360,000 for a copy of 344,064
    At the end:
      ring       on [0]
      vectors    on [0, 1, 2, 3]
      netlist    on [3]
      waveforms  on [2]
      log        on [0]
    The netlist still begins "module top;"

    """
}
