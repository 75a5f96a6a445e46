test "the lowest goes first, then one that hasn't waited, and then the oldest" {
  in_order = [
    Turn { height: 0, has_waited: false, id: 7 },
    Turn { height: 0, has_waited: false, id: 8 },
    Turn { height: 0, has_waited: true, id: 2 },
    Turn { height: 3, has_waited: false, id: 1 },
  ]
  var queue = Queue.new()
  queue.add(in_order.reversed())
  for turn in in_order { expect queue.take_first() == turn }
  expect queue.take_first() is none
}
