import random
import ./samples { report, small }

fn report_sheet() -> Sheet { sheet.prepare(report.draw(), small).sheet }

// The proof would say nothing if the model couldn't print, or couldn't be as slow as its figures.
test "a printer that takes all its time prints by the timetable, to the nanosecond" {
  prepared = report_sheet()
  var printing = Printing.new(prepared)
  while not printing.feed.is_started {
    events = [Event.serve, :hear_got, :hear_freed, :arrive, :decode]
    printing.apply(events.first_where(event => printing.allows(event)) else panic("it stalled"))
  }

  while printing.feed.freed < prepared.loads.size { printing.apply(printing.latest_event()) }
  expect printing.decoded_at == prepared.times.decoded
}

// Does nothing before its deadline, which is when doing it would let more time pass.
fn Printing.latest_event(self) -> Event {
  if @allows(:serve) { return :serve }
  if @allows(:hear_got) { return :hear_got }
  if @deadline() > @now { return :wait_until(@deadline()) }
  if @allows(:hear_freed) and @decoded_at[@feed.freed] + @pace.round_trip_ns <= @now {
    return :hear_freed
  }

  if not @allows(:arrive) { return :decode }
  transfer = transfer_ns(@feed.loads[@arrived].size, @pace.link)
  if @link_began + transfer <= @now { :arrive } else { :decode }
}

test "a printer that keeps any pace within its figures finishes in time" (seed: Int) {
  prepared = report_sheet()
  var printing = Printing.new(prepared), rng = random.new(seed)
  while printing.feed.freed < prepared.loads.size {
    later = Event.wait_until(printing.now + rng.below(8_000_000))
    events = [Event.serve, :hear_got, :hear_freed, :arrive, :decode, later]
    allowed = events.filter(event => printing.allows(event))
    printing.apply(rng.choice(allowed) else panic("it stalled"))
  }

  for band, at in printing.decoded_at { expect at <= band * prepared.pace.band_ns }
}
