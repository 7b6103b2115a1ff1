const costs = "setup_ns=6 read_ns=7 raw_ns=8 runs_ns=9 changes_ns=10"
const hello = "printer memory=3 link=1 round_trip_ns=2 band_rows=4 row_ns=5 {costs}"

test "a printer's fields are read by name" {
  expect parse_request(hello) == :printer(Printer {
    link: 1,
    round_trip_ns: 2,
    memory: 3,
    band_rows: 4,
    row_ns: 5,
    setup_ns: 6,
    read_ns: 7,
    raw_ns: 8,
    runs_ns: 9,
    changes_ns: 10,
  })
}

test "a field that's missing or out of range is named" {
  link = each("", "link", "link=", "link=0", "link=-1", "link=fast", "link=99999999999999999999")
  expect parse_request(hello.replace("link=1", link)) fails :bad_field("link")
}

test "a field that's unknown or repeated is refused" {
  expect parse_request("{hello} {each("link=1", "color=1", "x")}") fails :unknown_field
}

test "mixed is 0 or 1, and 0 if it's left out" {
  line = hello.replace("band_rows=4", "band_rows=8")
  (field, mixed) = each(("", false), ("mixed=0", false), ("mixed=1", true))
  expect parse_request("{line} {field}") is :printer(printer) and printer.mixed == mixed
  for wrong in ["mixed", "mixed=", "mixed=2", "mixed=-1", "mixed=yes"] {
    expect parse_request("{line} {wrong}") fails :bad_field("mixed")
  }
}

test "mixed=1 needs bands of a multiple of 8 rows" {
  for rows in 1..=1024 {
    line = hello.replace("band_rows=4", "band_rows={rows}")
    expect parse_request("{line} mixed=0") == parse_request(line)
    if rows % 8 == 0 {
      expect parse_request("{line} mixed=1") succeeds
    } else {
      expect parse_request("{line} mixed=1") fails :uneven_bands
    }
  }
}

test "spare is from 0 to 20480, and 0 if it's left out" {
  (field, spare) = each(("", 0), ("spare=0", 0), ("spare=4", 4), ("spare=20480", 20_480))
  expect parse_request("{hello} {field}") is :printer(printer) and printer.spare == spare
  for wrong in ["spare", "spare=", "spare=-1", "spare=20481", "spare=few", "spare=1.5"] {
    expect parse_request("{hello} {wrong}") fails :bad_field("spare")
  }
}

test "a mistake about mixed is told before one about spare" {
  expect parse_request("{hello} spare=few mixed=2") fails :bad_field("mixed")
  expect parse_request("{hello} spare=few mixed=1") fails :uneven_bands
}

test "anything else isn't a command" {
  expect parse_request(each("", "  ", "PRINTER", "GET / HTTP/1.1")) fails :unknown_command
  expect parse_request([0xff]) fails :unknown_command
}

test "a page has a kind, a size and a seed" {
  line = "page kind=photo width=16384 height=20480 seed=-3"
  expect parse_request(line)
    == :page(Page { kind: :photo, width: 16_384, height: 20_480, seed: -3 })
  expect parse_request(line.replace("photo", "map")) fails :bad_field("kind")
  expect parse_request(line.replace("16384", each("0", "16385"))) fails :bad_field("width")
  expect parse_request(line.replace("20480", each("0", "20481"))) fails :bad_field("height")
}

test "a report names one band" {
  expect parse_report("got 3") is some(:got(3))
  expect parse_report("freed 0") is some(:freed(0))
  expect parse_report(each("", "got", "got x", "got 1 2", "lost 1")) is none
}
