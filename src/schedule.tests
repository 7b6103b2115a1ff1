// A byte takes 1 ns to arrive, and a band takes 100 ns to print.
const pace = Pace { link: ns_per_second, round_trip_ns: 0, room: 1000, band_ns: 100 }

fn loads_of(sizes: [Int], decode_ns: DecodeTime = 10) -> List<Load> {
  sizes.map(size => Load { size, decode_ns })
}

test "a link that keeps up needs only the first band" {
  expect plan(loads_of([500, 90, 90]), pace)
    == Timetable { lead: 1, arrived: [0, 90, 180], decoded: [0, 100, 190] }
}

test "a band that would be 1 ns late is sent before the start" {
  expect plan(loads_of([500, 91, 90]), pace).lead == 2
}

test "a heavy band far down the page delays the start" {
  expect plan(loads_of([50, 50, 50, 50, 300, 50]), pace)
    == Timetable { lead: 3, arrived: [0, 0, 0, 50, 350, 400], decoded: [0, 10, 110, 210, 360, 410] }
}

test "a band waits for room, and for the news of it" {
  loads = loads_of([80, 80, 80, 80])
  tight = Pace { ..pace, room: 80, round_trip_ns: 10 }
  expect plan(loads, tight).arrived == [0, 80, 180, 280]

  // Each band now takes a round trip and 90 ns, and the last is due at 300 ns.
  expect plan(loads, Pace { ..tight, round_trip_ns: 15 }).lead == 1
  expect plan(loads, Pace { ..tight, round_trip_ns: 16 }).lead == 2
  expect plan(loads, Pace { ..tight, round_trip_ns: 55 }).lead == 2
  expect plan(loads, Pace { ..tight, round_trip_ns: 56 }) fails :link
}

test "a page that can't keep up says why" {
  expect plan(loads_of([1001]), pace) fails :memory
  expect plan(loads_of([1, 1], decode_ns: 101), pace) fails :decoding
  expect plan(loads_of([600, 600, 600]), pace) fails :link
}

test "the first band is decoded before the start, however long that takes" {
  expect plan(loads_of([1000], decode_ns: 1 << 58), pace).lead == 1
}

test "the slowest link can print a page that fits in memory" {
  expect plan(loads_of([1000, 500, 500]), Pace { ..pace, link: 1 }).lead == 3
}

test "spare bands lengthen the lead, and the rest then arrive sooner" {
  loads = loads_of([50, 50, 50, 50, 300, 50])
  times = plan(loads, pace)
  expect with_spare(times, loads, pace, 0) == times
  expect with_spare(times, loads, pace, 1)
    == Timetable { lead: 4, arrived: [0, 0, 0, 0, 300, 350], decoded: [0, 10, 110, 210, 310, 410] }
  expect with_spare(times, loads, pace, each(3, 4, 20_480)).lead == 6
}

test "spare bands stop where the room does, which band 0 doesn't count against" {
  loads = loads_of([80, 80, 80, 80, 1])
  (room, lead) = each((80, 2), (159, 2), (160, 3), (239, 3), (240, 4), (241, 5))
  tight = Pace { ..pace, room }
  expect with_spare(plan(loads, tight), loads, tight, 4).lead == lead
}
