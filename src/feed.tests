fn feed_of(sizes: [Int], room: Size, lead: Size) -> Feed {
  require 1 <= lead <= sizes.size,
    sizes.all(size => 1 <= size <= room),
    sizes[1..lead].sum() <= room

  Feed { loads: sizes.map(size => Load { size, decode_ns: 0 }), room, lead }
}

// Hears the reports, and returns the steps that follow before it has to listen again.
fn Feed.steps_after(edit self, reports: [Report]) -> List<Step> {
  for report in reports { @hear(report) }
  var steps = List<Step>()
  while steps.last() is not some(:finish) {
    step = @next()
    if step is :listen { break }
    steps.push(step)
  }

  steps
}

test "the start waits for the whole lead, and later bands wait for room" {
  var feed = feed_of([60, 50, 50, 20, 30], room: 100, lead: 3)
  expect feed.steps_after([]) == [:send(0)]
  expect feed.steps_after([:got(0)]) == []
  expect feed.steps_after([:freed(0)]) == [:send(1), :send(2)]
  expect feed.steps_after([:got(1)]) == []
  expect feed.steps_after([:got(2)]) == [:start]
  expect feed.steps_after([:freed(1)]) == [:send(3), :send(4)]
  expect feed.steps_after([:freed(2), :got(3), :got(4), :freed(3)]) == []
  expect feed.steps_after([:freed(4)]) == [:finish]
}

test "the start waits for the first band to be decoded" {
  var feed = feed_of([10], room: 100, lead: 1)
  expect feed.steps_after([]) == [:send(0)]
  expect feed.steps_after([:got(0)]) == []
  expect feed.steps_after([:freed(0)]) == [:start, :finish]
}

test "a report that's early, repeated or out of order is refused" {
  var feed = feed_of([10, 10, 10], room: 100, lead: 2)
  _ = feed.steps_after([])
  expect feed.hear(each(:freed(0), :got(1), :got(-1))) fails OutOfTurn {}
  _ = feed.steps_after([:got(0), :got(1)])
  expect feed.hear(each(:got(1), :got(2), :freed(1))) fails OutOfTurn {}
}
