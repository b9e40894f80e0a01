test "symbols at one moment form one stack, in the order they were added" {
  var stream = Stream()
  stream.add(1, 'b')
  stream.add(1, 'a')
  stream.add(4, 'c')
  stream.add(4, '#')

  expect stream.stacks()
    == [Stack { at: 1, symbols: ['b', 'a'] }, Stack { at: 4, symbols: ['c', '#'] }]
  expect stream.end == End { at: 4, how: :failed }
  expect stream.last_moment() == 4
}

test "nothing can be added after an end, even at the same moment" {
  var stream = Stream()
  stream.add(2, each(Ending.all).symbol)

  expect stream.add(each(2, 3), each('a', '|', '#')) fails AlreadyEnded {}
}

expect Stream().stacks() == []
