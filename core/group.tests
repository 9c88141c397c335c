test "slots are handed out around the gaps" {
  var group = Group.new(0x8000_0000_0000_0006)
  expect [group.allocate(), group.allocate(), group.allocate()] == [1, 2, 63]
  expect not group.has_free() and group.state(0) == :gap

  group.back(1)
  expect group.allocate() == 0
}

test "a group is empty again once its records are released" {
  var group = Group.new(0xf0)
  slot = group.allocate()
  expect not group.is_empty()
  group.release(slot)
  expect group.is_empty() and group.state(slot) == :free
}
