// Joins the timetable to what the feed really sends, and when. The server doesn't run this. It puts
// the real feed beside a link and a printer, lets them act in any order and at any speed that's
// within the printer's figures, and proves that no band is late.
//
// Times are in nanoseconds from when `start` reaches the printer. The clock stands at 0 until then,
// so buffering may take any time. The round trip is all counted on the way to the server, and
// includes the server's work on a report. Its other work is taken to need no time.
must only panic explicitly

import ./feed { Feed }
import ./schedule { Pace, Timetable, bytes_of, transfer_ns }
import ./sheet { Sheet }

pub type Event =
  | serve            // The server asks the feed what to do, and does it.
  | arrive           // The next frame has arrived.
  | decode           // The next band is decoded.
  | hear_got         // The next `got` reaches the server.
  | hear_freed       // The next `freed` reaches the server.
  | wait_until(Int)  // Time passes, and the paper moves.

pub type Printing {
  pace: Pace,
  times: Timetable,
  pub readonly feed: Feed,
  is_idle: Bool = false,  // The feed has nothing to send until it hears a report.
  pub readonly now: Int = 0,
  arrived: Size = 0,
  pub readonly decoded_at: List<Int> = [],
  link_began: Int = 0,     // when the link took up the frame that it's carrying
  decoder_began: Int = 0,  // when the decoder was free, and had its next frame
}
  claim @is_in_step()

  // Whenever the paper has reached a band, that band was decoded in time.
  claim every band in 0..@feed.loads.size {
    if @now > band * @pace.band_ns {
      @decoded_at.get(band) is some(at) and at <= band * @pace.band_ns
    }
  }

  claim @keeps_to_timetable()

pub fn Printing.new(sheet: Sheet) -> Printing {
  claim result.pace == sheet.pace and result.feed.loads == sheet.loads

  Printing { pace: sheet.pace, times: sheet.times, feed: Feed.new(sheet) }
}

// This is all that's assumed of the printer and the link.
pub fn Printing.allows(self, event: Event) -> Bool {
  match event {
    :serve => not @is_idle
    :arrive => @arrived < @feed.sent
    :decode => @decoded_at.size < @arrived
    :hear_got => @is_idle and @feed.got < @arrived
    :hear_freed => @is_idle and @feed.freed < min(@decoded_at.size, @feed.got)
    :wait_until(time) => @feed.is_started and @is_idle and @now <= time and time <= @deadline()
  }
}

// The time by which the link or the printer has to have done something, going by its figures.
pub fn Printing.deadline(self) -> Int {
  var time = Int.max_value()
  if @arrived < @feed.sent {
    time = min(time, @link_began + transfer_ns(@feed.loads[@arrived].size, @pace.link))
  }

  band = @decoded_at.size
  if band < @arrived {
    has_buffer_at = (band - 1) * @pace.band_ns
    time = min(time, max(@decoder_began, has_buffer_at) + @feed.loads[band].decode_ns)
  }

  if @feed.freed < band {
    time = min(time, @decoded_at[@feed.freed] + @pace.round_trip_ns)
  }

  time
}

pub fn Printing.apply(edit self, event: Event) {
  require @allows(event)
  claim @pace == old @pace and @feed.loads == old @feed.loads

  // The feed never refuses a true report.
  claim succeeds
  claim never panics

  match event {
    :serve => {
      if @arrived == @feed.sent { @link_began = @now }
      @is_idle = @feed.next() is :listen | :finish
    }
    :arrive => {
      if @decoded_at.size == @arrived { @decoder_began = @now }
      @arrived += 1
      @link_began = @now
    }
    :decode => {
      @decoded_at.push(@now)
      @decoder_began = @now
    }
    :hear_got => {
      @feed.hear(:got(@feed.got))
      @is_idle = false
    }
    :hear_freed => {
      @feed.hear(:freed(@feed.freed))
      @is_idle = false
    }
    :wait_until(time) => @now = time
  }
}

// The server and the printer never both wait for the other, until every band is decoded.
pub proof fn never_stalls(printing: Printing) {
  require printing.feed.freed < printing.feed.loads.size
  claim any event in [Event.serve, :arrive, :decode, :hear_got, :hear_freed] {
    printing.allows(event)
  }
}

// The feed has the sheet's figures, and never counts more than has happened.
spec fn Printing.is_in_step(self) -> Bool {
  schedule.is_safe(@times, @feed.loads, @pace)
    and @feed.loads.size <= schedule.max_bands
    and @feed.room == @pace.room
    and @feed.lead == @times.lead
    and @feed.got <= @arrived <= @feed.sent
    and @feed.freed <= @decoded_at.size <= @arrived
    and 0 <= @link_began <= @now
    and 0 <= @decoder_began <= @now
    and (@feed.is_started or @now == 0)
    and (not @is_idle or @feed.freed < @feed.sent or @feed.freed == @feed.loads.size)
    and (not (@is_idle and @feed.is_started and @feed.sent < @feed.loads.size)
      or bytes_of(@feed.loads, @feed.freed, @feed.sent + 1) > @pace.room)
}

// Neither the link nor the decoder is ever behind the timetable.
spec fn Printing.keeps_to_timetable(self) -> Bool {
  (loads, sending, decoding) = (@feed.loads, @arrived, @decoded_at.size)
  if not @is_in_step() { return false }
  if decoding > 0 and @decoded_at[0] != 0 { return false }
  if any band in 1..decoding { @decoded_at[band] > @times.decoded[band] } { return false }

  if @times.lead <= sending < loads.size {
    began = if sending < @feed.sent { @link_began } else { @now }
    if began + transfer_ns(loads[sending].size, @pace.link) > @times.arrived[sending] {
      return false
    }

    if @now > @times.arrived[sending] { return false }
  }

  if 1 <= decoding < sending {
    if @decoder_began + loads[decoding].decode_ns > @times.decoded[decoding] { return false }
    if @now > @times.decoded[decoding] { return false }
  }

  true
}
