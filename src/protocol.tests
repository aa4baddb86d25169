test "no text after a command makes it an unknown one" (rest: Text) {
  verb = each(
    "ADD",
    "REMOVE",
    "RENAME",
    "GET",
    "SHOW",
    "SET",
    "NUDGE",
    "BALANCE",
    "SUBSCRIBE",
    "UNSUBSCRIBE",
    "LOG",
    "EXPORT",
  )
  _ = parse("{verb} {rest}") catch reason { expect reason is not :unknown }
}

test "a name has 1 to 64 characters" {
  expect parse("REMOVE {"n".repeat(each(1, 64))}") succeeds
  expect parse("REMOVE {"n".repeat(65)}") fails Rejection.bad_name
}

// A name goes into the export's XML unescaped, so no other character may get in.
test "a name has only letters, digits, underscores, hyphens and dots" {
  allowed = "ABCDEFGHIJKLMNOPQRSTUVWXYZabcdefghijklmnopqrstuvwxyz0123456789_-."
  for byte in 0..128 {
    expect (Name.of("a{Char(u8(byte))}z") is not none) == allowed.bytes.has(u8(byte))
  }

  expect parse(each("ADD é a", "ADD a é", "SUBSCRIBE é", "LOG é 0")) fails Rejection.bad_name
}

test "a request names at most 1,000 shots" {
  start = each("GET", "ADD sc12")
  expect parse(start + " s".repeat(1000)) succeeds
  expect parse(start + " s".repeat(1001)) fails Rejection.args
}

test "a BALANCE has seven numbers and 1 to 100 names, and is malformed as a SET is" {
  start = "BALANCE sc12 0 1 1 1 0 0 0 1"
  expect parse(start + " s".repeat(each(1, 100))) succeeds
  for line in ["BALANCE", "BALANCE sc12", "BALANCE sc12 0", start, start + " s".repeat(101)] {
    expect parse(line) fails Rejection.args
  }

  for rest in ["0 1 1 1 0 0 0 s t", "0 nan 1 1 0 0 0 1 s", "-1 1 1 1 0 0 0 1 s"] {
    expect parse("BALANCE sc12 {rest}") fails Rejection.bad_number
  }

  expect parse("{start} s <t>") fails Rejection.bad_name
  expect parse("BALANCE é 0 1 1 1 0 0 0 1 s") fails Rejection.bad_name
}

test "an empty line, a lowercase command and bytes that aren't text are all unknown" {
  expect parse(each("", " ", "export", "Get 12A")) fails Rejection.unknown
  expect parse(concat(["GET ", [0xff]])) fails Rejection.unknown
}
