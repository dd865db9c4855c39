fn Slots.next(edit self) -> Handle { @issue() else panic("there are slots left") }

test "only a slot's latest handle is live, also once its generation outgrows a byte" {
  var slots = Slots.new(), revoked = List<Handle>()
  bystander = slots.next()
  for _ in 0..600 {
    handle = slots.next()
    expect handle.slot == 1 and slots.is_live(handle) and slots.handle_of(1) == handle
    expect not revoked.any(earlier => slots.is_live(earlier))
    slots.revoke(handle)
    revoked.push(handle)
    expect not revoked.any(earlier => slots.is_live(earlier)) and slots.is_live(bystander)
  }

  expect not slots.is_live(Handle { slot: 2, generation: 0 })
}

test "a slot is retired before its generation can wrap around" {
  var slots = Slots.new()
  slots.revoke(slots.next())
  slots.vacant[0].generation = last_generation - 1
  slots.revoke(slots.next())
  expect slots.next().slot == 1
}
