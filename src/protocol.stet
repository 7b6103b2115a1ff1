// Parses the lines that a printer sends, and words the reasons for turning one down.
import ./bitmap { Height, Width }
import ./feed { Report }
import ./page { Kind, Page }
import ./printer { BandRows, Cost, LinkSpeed, Memory, Printer, RowTime, Spare, mixed_rows_step }
import ./schedule { Shortfall }

pub const max_line_size = 1024

pub type Request = printer(Printer) | page(Page)

// Why a page gets no sheet. Nothing has been sent for it, and the printer may ask again.
pub type Refusal = busy | cannot_keep_up(Shortfall)

pub Refusal is Shown {
  fn text(self) -> Text {
    match self {
      :busy => "busy"
      :cannot_keep_up(shortfall) => shortfall.name
    }
  }
}

// Why the server ends a connection.
pub type Violation =
  | unknown_command
  | bad_field(Text)
  | unknown_field
  | uneven_bands
  | no_printer
  | bad_report

pub Violation is Shown {
  fn text(self) -> Text {
    match self {
      :unknown_command => "unknown command"
      :bad_field(name) => "{name} is missing or out of range"
      :unknown_field => "unknown or repeated field"
      :uneven_bands => "band_rows must be a multiple of {mixed_rows_step} with mixed=1"
      :no_printer => "describe the printer first"
      :bad_report => "unexpected report"
    }
  }
}

pub fn parse_request(line: [u8]) -> Request fails Violation {
  claim never panics

  words = (line.utf8() else fail Violation.unknown_command).words().list()
  command = words.first() else fail Violation.unknown_command
  var fields = Fields { unread: words[1..].map(word => copy word) }
  request: Request = match command {
    "printer" => :printer(read_printer(edit fields))
    "page" => :page(read_page(edit fields))
    else => fail Violation.unknown_command
  }

  if not fields.unread.is_empty() { fail Violation.unknown_field }
  request
}

pub fn parse_report(line: [u8]) -> Report? {
  claim never panics

  match (try line.utf8()).words().list() {
    ["got", band] => :got(try band.to_int())
    ["freed", band] => :freed(try band.to_int())
    else => none
  }
}

fn read_page(edit fields: Fields) -> Page {
  Page {
    kind: Kind.from_name(fields.value("kind")) else fail Violation.bad_field("kind"),
    width: fields.number("width", n => Width.of(n)),
    height: fields.number("height", n => Height.of(n)),
    seed: fields.number("seed", n => some(n)),
  }
}

type Flag = Int where it is 0 | 1

fn read_printer(edit fields: Fields) -> Printer {
  figures = Printer {
    link: fields.number("link", n => LinkSpeed.of(n)),
    round_trip_ns: fields.cost("round_trip_ns"),
    memory: fields.number("memory", n => Memory.of(n)),
    band_rows: fields.number("band_rows", n => BandRows.of(n)),
    row_ns: fields.number("row_ns", n => RowTime.of(n)),
    setup_ns: fields.cost("setup_ns"),
    read_ns: fields.cost("read_ns"),
    raw_ns: fields.cost("raw_ns"),
    runs_ns: fields.cost("runs_ns"),
    changes_ns: fields.cost("changes_ns"),
  }

  mixed = (fields.optional_number("mixed", n => Flag.of(n)) else 0) == 1
  if mixed and figures.band_rows % mixed_rows_step != 0 { fail Violation.uneven_bands }
  spare = fields.optional_number("spare", n => Spare.of(n)) else 0
  Printer { ..figures, mixed, spare }
}

// A request's `name=value` words, which may come in any order.
type Fields { unread: List<Text> }

fn Fields.find(self, name: Str) -> Size? { @unread.find_where(word => word.cut('=').0 == name) }

fn Fields.value(edit self, name: Str) -> Text {
  at = @find(name) else fail Violation.bad_field(name)
  word = @unread.remove(at)
  copy (word.cut('=').1 else fail Violation.bad_field(name))
}

fn Fields.number<T>(edit self, name: Str, in_range: fn(Int) -> T?) -> T {
  number = @value(name).to_int() else fail Violation.bad_field(name)
  in_range(number) else fail Violation.bad_field(name)
}

// Returns none if the field is left out, but still fails if it's there and wrong.
fn Fields.optional_number<T>(edit self, name: Str, in_range: fn(Int) -> T?) -> T? {
  if @find(name) is none { none } else { some(@number(name, in_range)) }
}

fn Fields.cost(edit self, name: Str) -> Cost { @number(name, n => Cost.of(n)) }
