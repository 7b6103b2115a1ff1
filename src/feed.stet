// Decides what to send next while a sheet is printed. It goes by the printer's reports and not by
// the clock, so a printer that's slower than it said still never overflows.
must only panic explicitly

import ./schedule { Load, bytes_of }
import ./sheet { Sheet }

// What a printer says about a band. It reports the bands in order.
pub type Report =
  | got(Int)    // The frame has arrived, and passed its check.
  | freed(Int)  // The band is decoded, and its frame no longer takes up memory.

pub type Step = send(Size) | start | listen | finish

pub data OutOfTurn {}

// `sent`, `got` and `freed` count bands from the top of the page.
pub type Feed {
  pub readonly loads: List<Load>,
  pub readonly room: Size,
  pub readonly lead: Size,
  pub readonly sent: Size = 0,
  pub readonly got: Size = 0,
  pub readonly freed: Size = 0,
  held: Size = 0,
  pub readonly is_started: Bool = false,
}
  claim @freed <= @got <= @sent <= @loads.size and 1 <= @lead <= @loads.size
  claim every load in @loads { load.size <= @room }
  claim bytes_of(@loads, 1, @lead) <= @room

  // The frames that were sent and not yet freed always fit in the printer.
  claim @held == bytes_of(@loads, @freed, @sent) and @held <= @room

  // The paper only moves once the printer has confirmed the lead, and decoded the first band.
  claim if @is_started { @got >= @lead and @freed >= 1 } else { @sent <= @lead }

pub fn Feed.new(sheet: Sheet) -> Feed {
  claim result.loads == sheet.loads and result.room == sheet.pace.room
  claim result.lead == sheet.times.lead and result.sent == 0 and not result.is_started

  Feed { loads: sheet.loads, room: sheet.pace.room, lead: sheet.times.lead }
}

// Returns what to do now, and counts it as done.
pub fn Feed.next(edit self) -> Step {
  // The bands go once each, in order, and so does the start.
  claim if result is :send(band) {
    band == old @sent and @sent == band + 1
  } else {
    @sent == old @sent
  }

  claim (result is :start) == (@is_started != old @is_started)
  claim if old @is_started { @is_started }
  claim identical(self, Feed { ..old self, sent: @sent, held: @held, is_started: @is_started })

  // The lead is exactly the number of bands that go before the start.
  claim if result is :start { @sent == @lead }

  // The timetable relies on this: under moving paper, a band goes as soon as there's room for it.
  claim if old @is_started and old @sent < @loads.size {
    (result is :send(_)) == (bytes_of(@loads, @freed, old @sent + 1) <= @room)
  }

  // It never waits for a report that the printer can't make, or finishes early.
  claim if result is :listen {
    @got < @sent or (@freed < @got and (@is_started or @freed == 0))
  }

  claim if result is :finish { @is_started and @freed == @loads.size }

  allowed = if @is_started { @loads.size } else { @lead }
  if @sent < allowed and @held + @loads[@sent].size <= @room {
    @held += @loads[@sent].size
    @sent += 1
    return :send(@sent - 1)
  }

  if not @is_started and @got >= @lead and @freed >= 1 {
    @is_started = true
    return :start
  }

  if @freed == @loads.size { :finish } else { :listen }
}

pub fn Feed.hear(edit self, report: Report) fails OutOfTurn {
  // A count only moves when the printer reports the next band.
  claim succeeds == match report {
    :got(band) => band == old @got and band < @sent
    :freed(band) => band == old @freed and band < old @got
  }

  claim @got == old @got + (if succeeds and report is :got(_) { 1 } else { 0 })
  claim @freed == old @freed + (if succeeds and report is :freed(_) { 1 } else { 0 })
  claim identical(self, Feed { ..old self, got: @got, freed: @freed, held: @held })

  match report {
    :got(band) => {
      if band != @got or @got == @sent { fail OutOfTurn {} }
      @got += 1
    }
    :freed(band) => {
      if band != @freed or @freed == @got { fail OutOfTurn {} }
      @held -= @loads[@freed].size
      @freed += 1
    }
  }
}
