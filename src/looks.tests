fn trim(kind: LookTrimKind, numbers: [F64; 10]) -> LookTrim {
  LookTrim { kind, values: Cdl.from_numbers(numbers) }
}

// Returns the text of the neutral look after these trims, or none if one is refused.
fn after(trims: [LookTrim]) -> Text? {
  var look = Look.neutral()
  for each_trim in trims { look = try look.trimmed(each_trim) }
  look.text()
}

const neutral =
  "1.000000 1.000000 1.000000 0.000000 0.000000 0.000000 1.000000 1.000000 1.000000 1.000000"

expect Look.neutral().text() == neutral

test "new values replace the old ones, and a nudge adds to them" {
  set = trim(:set, [1.1, 1.2, 1.3, -0.1, -0.2, -0.3, 0.7, 0.8, 0.9, 1.5])
  nudge = trim(:nudge, [0.01, 0.02, 0.03, 0.04, 0.05, 0.06, 0.07, 0.08, 0.09, -0.1])
  expect after([nudge, set])
    == "1.100000 1.200000 1.300000 -0.100000 -0.200000 -0.300000 0.700000 0.800000 0.900000 1.500000"
  expect after([set, nudge])
    == "1.110000 1.220000 1.330000 -0.060000 -0.150000 -0.240000 0.770000 0.880000 0.990000 1.400000"
}

test "a nudge stops at the bounds, and offsets have none" {
  expect after([trim(:nudge, [-2.0; 10])])
    == "0.000000 0.000000 0.000000 -2.000000 -2.000000 -2.000000 0.000000 0.000000 0.000000 0.000000"
  expect after([trim(:nudge, [5.0; 10])])
    == "6.000000 6.000000 6.000000 5.000000 5.000000 5.000000 6.000000 6.000000 6.000000 4.000000"

  huge = F64.max_value()
  expect after([trim(:nudge, [-huge, 0.0, 0.0, 0.0, 0.0, 0.0, 0.0, 0.0, -huge, huge])])
    == "0.000000 1.000000 1.000000 0.000000 0.000000 0.000000 1.000000 1.000000 0.000000 4.000000"
}

test "new values that are out of bounds are refused, and not clamped" {
  at = each(0..10)
  (low, high) = match at {
    3..=5 => (-1e6, 1e6)
    9 => (0.0, 4.0)
    else => (0.0, 1e6)
  }

  value =
    each(low - 0.000001, low, high, high + 0.000001, F64.infinity(), F64.from_bits(0x7ff8 << 48))
  var numbers = [1.0; 10]
  numbers[at] = value
  expect (after([trim(:set, numbers)]) is not none) == (value == low or value == high)
}

test "digits that aren't shown aren't kept, so they can't add up" {
  at = each(0..10)
  var values = [1.0; 10], change = [0.0; 10]
  values[at] = 1.0000004
  change[at] = 0.0000004
  ones = List.filled(10, Text("1.000000")).join(" ")
  expect after([trim(:set, values), trim(:nudge, change)]) == ones
  expect after([trim(:set, [1.0; 10]), trim(:nudge, change), trim(:nudge, change)]) == ones
}

test "a zero is never shown with a minus sign" {
  tiny = each(-0.0, -0.0000001)
  expect after([trim(:set, [tiny; 10])]) == List.filled(10, Text("0.000000")).join(" ")
  expect after([trim(:nudge, [tiny; 10])]) == neutral
}

type Millionths = Int where -1_000_000_000_000 <= it <= 1_000_000_000_000

// Whole numbers of millionths are exact, so any error that the floats build up would show here.
test "nudges add up exactly" (changes: List<Millionths>) {
  var look = Look.neutral(), total = 0
  for change in changes {
    var numbers = [0.0; 10]
    numbers[3] = F64(change) / 1e6
    next = look.trimmed(trim(:nudge, numbers))
    expect (next is not none) == ((total + change).abs() <= 1_000_000_000_000)
    look = next else continue
    total += change

    sign = if total < 0 { "-" } else { "" }
    expected = "{sign}{total.abs() / 1_000_000}.{(total.abs() % 1_000_000).zero_pad(6)}"
    expect look.values.offsets() == "{expected} 0.000000 0.000000"
    expect look.values.red.offset == F64(total) / 1e6
  }
}

// The harm would be a colorist who copies a monitor's numbers to another group, and gets a look
// that differs, now or after the same nudge.
test "a look is exactly the numbers that it shows" (given: [Millionths; 10], hidden: [i8; 10]) {
  var numbers = [0.0; 10]
  for at in 0..10 {
    millionths = if at == 9 { given[at].abs() % 4_000_000 } else { given[at].abs() / 2 }
    numbers[at] = (F64(millionths) + F64(hidden[at]) / 300.0) / 1e6
  }

  look = Look.neutral().trimmed(trim(:set, numbers)) else panic("the numbers are in range")
  var shown = [0.0; 10]
  for at, word in look.text().words().list() { shown[at] = word.to_float() else panic("a number") }
  expect look.values == Cdl.from_numbers(shown)
}
