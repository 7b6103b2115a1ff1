// Decides how many bands a printer has to hold before its sheet can start. That's the "lead".
//
// Times are in nanoseconds from the start, when the printer holds the lead, has decoded band 0 and
// begins to print it. It decodes each other band while it prints the one before. A frame takes up
// room from when it's sent until its band has been decoded.
must only panic explicitly

import ./printer { Cost, LinkSpeed, Spare, ns_per_second }

pub type FrameSize = Int where 1 <= it <= 1 << 23
pub type DecodeTime = Int where 0 <= it <= 1 << 58
pub type BandTime = Int where 1 <= it <= 1 << 44

pub const max_bands = 1 << 16

// What one band asks of the printer.
pub data Load { size: FrameSize, decode_ns: DecodeTime }

// What the printer can do.
pub data Pace {
  link: LinkSpeed,
  round_trip_ns: Cost,
  room: Size,         // bytes for frames
  band_ns: BandTime,  // for the paper to move one band
}

// When each band has arrived, and when it has been decoded.
pub data Timetable { lead: Size, arrived: List<Int>, decoded: List<Int> }

// Why a page can't keep up.
pub type Shortfall =
  | memory    // A band doesn't fit.
  | decoding  // A band takes longer to decode than to print.
  | link      // A band comes too late, even if the sheet starts with the memory full.

// Whether the printer can keep to the timetable, and has every band ready for the paper.
pub spec fn is_safe(times: Timetable, loads: [Load], pace: Pace) -> Bool {
  1 <= times.lead <= loads.size
    and times.arrived.size == loads.size
    and times.decoded.size == loads.size
    and times.arrived[0] == 0
    and (every load in loads { load.size <= pace.room })
    and bytes_of(loads, 1, times.lead) <= pace.room
    and every band in 1..loads.size {
      is_in_time(times.lead, times.arrived, times.decoded, loads, pace, band)
    }
}

spec fn is_in_time(
  lead: Int,
  arrived: [Int],
  decoded: [Int],
  loads: [Load],
  pace: Pace,
  band: Int,
) -> Bool {
  if not (1 <= band < loads.size and band < arrived.size and band < decoded.size) { return false }

  // Decoding needs the whole frame and a free buffer, and has to end before the paper gets there.
  decoding_begins = decoded[band] - loads[band].decode_ns
  if decoding_begins < arrived[band] or decoding_begins < (band - 1) * pace.band_ns { return false }
  if decoded[band] > band * pace.band_ns { return false }
  if band < lead { return arrived[band] == 0 }

  // The link carries one frame at a time, and only once the server has heard that there's room.
  arrival_begins = arrived[band] - transfer_ns(loads[band].size, pace.link)
  arrival_begins >= arrived[band - 1] and every earlier in 1..band {
    if bytes_of(loads, earlier, band + 1) > pace.room {
      arrival_begins >= decoded[earlier] + pace.round_trip_ns
    }
  }
}

pub spec fn all_fit(loads: [Load], pace: Pace) -> Bool {
  every load in loads { load.size <= pace.room }
}

// Band 0 is decoded before the start, so it may take any time.
pub spec fn all_decode_in_time(loads: [Load], pace: Pace) -> Bool {
  every band in 1..loads.size { loads[band].decode_ns <= pace.band_ns }
}

// The size of the frames from `first` up to `end`.
pub spec fn bytes_of(loads: [Load], first: Int, end: Int) -> Int {
  if 0 <= first <= end <= loads.size { loads[first..end].sum(load => load.size) } else { 0 }
}

pub fn transfer_ns(size: FrameSize, link: LinkSpeed) -> Int {
  // It's rounded up, so a frame is never expected sooner than the link can carry it.
  claim (result - 1) * link < size * 1_000_000_000 <= result * link
  claim 1 <= result <= 1 << 53

  (size * ns_per_second).ceil_div(link)
}

// Returns a safe timetable with the smallest lead.
pub fn plan(loads: [Load], pace: Pace) -> Timetable fails Shortfall {
  require 1 <= loads.size <= max_bands
  claim if succeeds { is_safe(result, loads, pace) }
  claim every other: Timetable {
    if is_safe(other, loads, pace) { succeeds and result.lead <= other.lead }
  }

  // A failure names the first thing that's short, so the link is only blamed if nothing else is.
  claim (fails :memory) == not all_fit(loads, pace)
  claim (fails :decoding) == (all_fit(loads, pace) and not all_decode_in_time(loads, pace))

  if loads.any(load => load.size > pace.room) { fail Shortfall.memory }
  if loads[1..].any(load => load.decode_ns > pace.band_ns) { fail Shortfall.decoding }

  var best = predict(loads, pace, largest_lead(loads, pace.room)) else fail Shortfall.link
  var lowest = 1
  while lowest < best.lead {
    invariant is_safe(best, loads, pace) and lowest >= 1

    // A lead that fails rules out every smaller one too.
    invariant every other: Timetable {
      if is_safe(other, loads, pace) { lowest <= other.lead }
    }

    lead = (lowest + best.lead) / 2
    if predict(loads, pace, lead) is some(times) { best = times } else { lowest = lead + 1 }
  }

  best
}

// Returns a safe timetable whose lead is longer by `spare` bands, or by as many as there are and
// there's room for. Only band 0 is freed before the start, so a wait for any more would never end.
pub fn with_spare(times: Timetable, loads: [Load], pace: Pace, spare: Spare) -> Timetable {
  proved require is_safe(times, loads, pace) and loads.size <= max_bands
  claim is_safe(result, loads, pace) and has_spare(result.lead, times.lead, spare, loads, pace)
  claim if spare == 0 { result == times }
  claim never panics

  if spare == 0 { return times }
  lead = min(times.lead + spare, largest_lead(loads, pace.room))
  predict(loads, pace, lead) else panic("a longer lead never makes a band late")
}

// Whether `lead` is `spare` more than `needed`, or stops short only for lack of bands or room.
pub spec fn has_spare(lead: Int, needed: Int, spare: Int, loads: [Load], pace: Pace) -> Bool {
  needed <= lead <= needed + spare
    and (lead == needed + spare or lead == loads.size or bytes_of(loads, 1, lead + 1) > pace.room)
}

// Whether no band of `lighter` asks more than in `loads`. Band 0 only has to fit.
pub spec fn is_no_heavier(lighter: [Load], loads: [Load], pace: Pace) -> Bool {
  lighter.size == loads.size and all_fit(lighter, pace) and every band in 1..loads.size {
    lighter[band].size <= loads[band].size and lighter[band].decode_ns <= loads[band].decode_ns
  }
}

// Smaller frames and quicker decoding never make a band late.
pub proof fn lighter_is_safe(times: Timetable, lighter: [Load], loads: [Load], pace: Pace) {
  require is_safe(times, loads, pace), is_no_heavier(lighter, loads, pace)
  claim is_safe(times, lighter, pace)

  prove every first in 1..=loads.size {
    every end in first..=loads.size { bytes_of(lighter, first, end) <= bytes_of(loads, first, end) }
  }
}

// Band 0 isn't counted, since its frame is freed before the start.
fn largest_lead(loads: [Load], room: Size) -> Size {
  require 1 <= loads.size <= max_bands
  claim 1 <= result <= loads.size and bytes_of(loads, 1, result) <= room
  claim every lead in result + 1..=loads.size { bytes_of(loads, 1, lead) > room }

  var held = 0
  for band in 1..loads.size {
    held += loads[band].size
    if held > room { return band }
  }

  loads.size
}

// Does everything as early as it can be done, and returns none if a band is late even so.
fn predict(loads: [Load], pace: Pace, lead: Size) -> Timetable? {
  require 1 <= lead <= loads.size <= max_bands
  proved require (every load in loads { load.size <= pace.room })
    and bytes_of(loads, 1, lead) <= pace.room
  claim if result is some(times) { times.lead == lead and is_safe(times, loads, pace) }
  claim every other: Timetable {
    if is_safe(other, loads, pace) and other.lead <= lead { result is not none }
  }

  var arrived: List<Int> = [0], decoded: List<Int> = [0]
  var oldest = 1, held = 0  // The frames from `oldest` on are in memory.
  for band in 1..loads.size {
    invariant arrived.size == band and decoded.size == band and arrived[0] == 0
    invariant oldest == 1 or bytes_of(loads, oldest - 1, band) > pace.room
    invariant every done in 0..band { 0 <= arrived[done] <= decoded[done] <= done * pace.band_ns }
    invariant every a in 0..band {
      every b in a..band { decoded[a] <= decoded[b] }
    }

    invariant every done in 1..band { is_in_time(lead, arrived, decoded, loads, pace, done) }

    // No safe timetable is ever ahead of this one, unless it has a larger lead.
    invariant every other: Timetable {
      if is_safe(other, loads, pace) and other.lead <= lead {
        every done in 0..band {
          arrived[done] <= other.arrived[done]
            and (done == 0 or decoded[done] <= other.decoded[done])
        }
      }
    }

    load = loads[band]
    held += load.size
    while held > pace.room {
      invariant 1 <= oldest <= band and held == bytes_of(loads, oldest, band + 1)

      held -= loads[oldest].size
      oldest += 1
    }

    has_room = if oldest == 1 { 0 } else { decoded[oldest - 1] + pace.round_trip_ns }
    arrival = if band < lead {
      0
    } else {
      max(arrived[band - 1], has_room) + transfer_ns(load.size, pace.link)
    }

    ready = max(arrival, (band - 1) * pace.band_ns) + load.decode_ns
    if ready > band * pace.band_ns { return none }
    arrived.push(arrival)
    decoded.push(ready)
  }

  Timetable { lead, arrived, decoded }
}
