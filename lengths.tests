test "members are found within a word and across words, up to the last" {
  var lengths = Lengths.new()
  for length in [63, 64, 200, 4095] { lengths.add(u32(length)) }
  lengths.remove_if(200, false)
  expect [0, 64, 65, 201].map(from => lengths.first_from(u32(from))) == [63, 64, 200, 4095]
  expect lengths.largest() == 4095 and lengths.first_from(4096) is none

  lengths.remove_if(4095, true)
  expect lengths.largest() == 200 and lengths.first_from(201) is none
}
