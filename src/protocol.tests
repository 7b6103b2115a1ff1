const costs = "setup_ns=6 read_ns=7 raw_ns=8 runs_ns=9 changes_ns=10"
const hello = "printer memory=3 link=1 round_trip_ns=2 band_rows=4 row_ns=5 {costs}"

test "a printer's fields are read by name" {
  expect parse_request(hello) == :printer(Printer {
    link: 1,
    round_trip_ns: 2,
    memory: 3,
    band_rows: 4,
    row_ns: 5,
    setup_ns: 6,
    read_ns: 7,
    raw_ns: 8,
    runs_ns: 9,
    changes_ns: 10,
  })
}

test "a field that's missing or out of range is named" {
  link = each("", "link", "link=", "link=0", "link=-1", "link=fast", "link=99999999999999999999")
  expect parse_request(hello.replace("link=1", link)) fails :bad_field("link")
}

test "a field that's unknown or repeated is refused" {
  expect parse_request("{hello} {each("link=1", "color=1", "x")}") fails :unknown_field
}

test "anything else isn't a command" {
  expect parse_request(each("", "  ", "PRINTER", "GET / HTTP/1.1")) fails :unknown_command
  expect parse_request([0xff]) fails :unknown_command
}
