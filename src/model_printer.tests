// A printer that talks to the simulated server, written from README.md and not from the scheduler.
// It keeps a clock of its own. It sends its reports one at a time, in the order of that clock, and
// takes whatever comes back to have set out a round trip after that report.
import ./band { Band }
import ./bitmap { Scale }
import ./client { describe, exchange }
import ./intake { Asked, Intake, SheetLine }
import ./page { Page }
import ./printer { Printer }

// If the server is silent for this long after a report, it has nothing to send.
pub const answer_time = 100ms

pub data Printout {
  lines: List<Text> = [],  // all that the server said, apart from frames
  frames: List<List<u8>> = [],
  scale: Int = 0,
  lead: Int = 0,
  sent_before_start: Int = 0,
  bands: List<Band> = [],
  late_bands: Int = 0,
  peak_memory: Int = 0,
}

pub fn Printout.dots(self) -> List<u8> { @bands.flat_map(it => it.dots) }

data Arrival { at: Int, size: Int, decode_ns: Int }

type Model {
  printer: Printer,
  printout: Printout = Printout {},
  band_ns: Int = 0,
  used_memory: Int = 0,
  arrivals: List<Arrival> = [],
  got: Size = 0,
  freed: Size = 0,
  now: Int = 0,
  link_free_at: Int = 0,
  decoder_free_at: Int = 0,
  started_at: Int? = none,
}

// Tells the server that it's `described`, and then behaves as `actual`.
pub fn print(connection: Str, described: Printer, actual: Printer, page: Page) -> Printout {
  describe(connection, described)

  var model = Model { printer: actual }
  size = "width={page.width} height={page.height}"
  model.receive(exchange(connection, "page kind={page.kind.name} {size} seed={page.seed}\n", 1m))
  while model.next_report() is some(report) {
    model.receive(exchange(connection, report, answer_time))
  }

  if model.started_at is not none { expect_no_damage(model.printout, described, page) }
  model.printout
}

fn expect_no_damage(printout: Printout, described: Printer, page: Page) {
  (first, header) = (printout.lines[0], printout.lines[printout.lines.size - 3])
  name = if first.starts_with("notice mixed ") { "light" } else { "scale" }
  announced = if first.starts_with("notice ") { field(first, name) } else { 1 }
  asked = Asked { width: page.width, height: page.height, band_rows: described.band_rows }
  line = SheetLine {
    width: field(header, "width"),
    height: field(header, "height"),
    scale: field(header, "scale"),
    band_rows: field(header, "band_rows"),
    bands: field(header, "bands"),
  }

  var intake = Intake.new(asked, Scale.of(announced) else panic("a bad scale"), line)
  for next in printout.bands { intake.add(next) }
  expect intake.is_whole()
}

// Whether it prints these frames with no band late, if the sheet starts after `lead` of them and
// each is sent as soon as there's room. `header` is the sheet's line. No server takes part.
fn could_print(printer: Printer, header: Str, frames: [List<u8>], lead: Int) -> Bool {
  var model = Model { printer }
  model.receive("{header}\n")
  while model.printout.late_bands == 0 {
    is_moving = model.started_at is not none
    sent = model.arrivals.size
    if frames.get(sent) is some(frame)
        and (is_moving or sent < lead)
        and model.used_memory + frame.size <= printer.memory {
      model.receive(frame)
    } else if not is_moving and model.got == lead and model.freed == 1 {
      model.receive("start\n")
    } else if model.next_report() is none {
      return model.freed == frames.size
    }
  }

  false
}

// The fewest bands after which it could start, if there's any such number.
pub fn smallest_lead(printer: Printer, header: Str, frames: [List<u8>]) -> Int? {
  for lead in 1..=frames.size {
    if could_print(printer, header, frames, lead) { return lead }
  }

  none
}

fn Model.receive(edit self, bytes: [u8]) {
  var rest = bytes
  while not rest.is_empty() {
    @link_free_at = max(@link_free_at, @now + @printer.round_trip_ns)
    size = if rest[0] == 2 { 16 + Int(rest.load_be32(8)) } else { rest.find_or_end('\n') + 1 }
    @link_free_at += (size * 1_000_000_000).ceil_div(@printer.link)
    expect band.read_message(rest)?.size == size
    if rest[0] == 2 {
      @receive_frame(rest[..size])
    } else {
      @receive_line(rest[..size - 1].utf8_lossy())
    }

    rest = rest[size..]
  }
}

fn Model.receive_line(edit self, line: Str) {
  @printout.lines.push(line)
  if line == "start" {
    @started_at = @link_free_at
    @printout.sent_before_start = @arrivals.size
  }

  if line.starts_with("sheet ") {
    @printout.scale = field(line, "scale")
    @printout.lead = field(line, "lead")
    @band_ns = field(line, "band_rows") * field(line, "scale") * @printer.row_ns
    @used_memory = 2 * field(line, "band_rows") * field(line, "width").ceil_div(8)
  }
}

pub fn field(line: Str, name: Str) -> Int {
  line.cut_text(" {name}=").1?.cut(' ').0.to_int() else panic("no {name}")
}

fn Model.receive_frame(edit self, frame: [u8]) {
  decoded = band.decode(frame) catch _ { panic("a bad frame") }
  if decoded.index != @arrivals.size { panic("a band is out of order") }
  @printout.frames.push(copy frame)
  @printout.bands.push(decoded)
  @used_memory += frame.size
  @printout.peak_memory = max(@printout.peak_memory, @used_memory)

  cost = decode_ns(@printer, frame, decoded.dots.size)
  @arrivals.push(Arrival { at: @link_free_at, size: frame.size, decode_ns: cost })
}

pub fn decode_ns(printer: Printer, frame: [u8], decoded_size: Int) -> Int {
  byte_ns = [printer.raw_ns, printer.runs_ns, printer.changes_ns][frame[1] % 4]
  printer.setup_ns + frame.size * printer.read_ns + decoded_size * byte_ns
}

// Moves the clock on to the next thing that there is to report.
fn Model.next_report(edit self) -> Text? {
  decoded_at = @next_decoded_at()
  if @arrivals.get(@got) is some(next) and next.at <= (decoded_at else next.at) {
    @now = next.at
    @got += 1
    return "got {@got - 1}\n"
  }

  @now = try decoded_at
  if @started_at is some(start) and @now > start + @freed * @band_ns { @printout.late_bands += 1 }
  @decoder_free_at = @now
  @used_memory -= @arrivals[@freed].size
  @freed += 1
  "freed {@freed - 1}\n"
}

// It puts off each band for as long as it may, which is until the one before begins to print.
fn Model.next_decoded_at(self) -> Int? {
  next = try @arrivals.get(@freed)
  has_buffer_at = if @freed == 0 { 0 } else { (try @started_at) + (@freed - 1) * @band_ns }
  max(max(next.at, has_buffer_at), @decoder_free_at) + next.decode_ns
}
