import ./looks { LookTrim }

fn look_of(numbers: [F64; 10]) -> Look {
  Look.neutral().trimmed(LookTrim { kind: :set, values: Cdl.from_numbers(numbers) })
    else panic("the look is in range")
}

fn shown(balance: BalanceNumbers, look: [F64; 10]) -> Text {
  (Balance.from_numbers(balance) else panic("the balance is in range")).under(look_of(look)).text()
}

expect Balance.neutral().text() == "1.000000 1.000000 1.000000 0.000000 0.000000 0.000000 1.000000"

test "a balance is applied before the look, and leaves the powers alone" {
  look = [1.2, 1.0, 0.8, 0.01, 0.0, -0.02, 1.0, 0.9, 1.1, 1.5]
  expect shown([1.1, 2.0, 0.95, 0.02, 0.5, -0.01, 0.9], look)
    == "1.320000 2.000000 0.760000 0.034000 0.500000 -0.028000 1.000000 0.900000 1.100000 1.350000"
  expect shown([1.0, 1.0, 1.0, 0.0, 0.0, 0.0, 3.0], look).ends_with(" 4.000000")
}

test "a number that's out of range once it's rounded is refused, and not clamped" {
  at = each(0..7)
  (low, high) = match at {
    0..=2 => (0.0, 10.0)
    3..=5 => (-1.0, 1.0)
    else => (0.0, 4.0)
  }

  var numbers = [1.0; 7]
  for (given, kept) in [(low - 0.0000004, low), (high + 0.0000004, high)] {
    numbers[at] = given
    text = Balance.from_numbers(numbers)?.text() else "refused"
    expect text.words().get(at) == kept.to_fixed(6)
  }

  for given in [low - 0.000001, high + 0.000001, F64.max_value(), F64.from_bits(0x7ff8 << 48)] {
    numbers[at] = given
    expect Balance.from_numbers(numbers) is none
  }
}

// ## Against whole numbers, which are exact

type Gain = Int where 0 <= it <= 10_000_000
type Lift = Int where -1_000_000 <= it <= 1_000_000
type Saturation = Int where 0 <= it <= 4_000_000
type Slope = Int where 0 <= it <= 1_000_000_000_000
type Offset = Int where -1_000_000_000_000 <= it <= 1_000_000_000_000

fn float(count: Int) -> F64 { F64(count) / 1e6 }

// Whether the word has six places, no minus on a zero, and is as near as it can be to this value.
fn is_written_for(word: Str, trillionths: i128) -> Bool {
  count = word.replace(".", "").to_int() else return false
  word.cut('.').1?.size == 6
    and word != "-0.000000"
    and (i128(count) * 1_000_000 - trillionths).abs() <= 500_000
}

fn expect_exact(gain: Gain, lift: Lift, slope: Slope, offset: Offset) {
  for at in 0..3 {
    var balance = Balance.neutral().numbers(), look = [1.0; 10]
    balance[at] = float(gain)
    balance[at + 3] = float(lift)
    look[at] = float(slope)
    look[at + 3] = float(offset)

    text = shown(balance, look)
    words = text.words().list()
    expect is_written_for(words[at], i128(gain) * slope)
    expect is_written_for(words[at + 3], i128(lift) * slope + i128(offset) * 1_000_000)
    expect words.count(word => word == "1.000000") >= 8
  }
}

test "slopes and offsets are exact" (gain: Gain, lift: Lift, slope: Slope, offset: Offset) {
  expect_exact(gain, lift, slope, offset)
}

// Generated numbers seldom come this close. Each product here is a trillionth from a half.
test "slopes and offsets are exact beside a half" (whole: u16, offset: Offset) {
  for fraction in [499_999, 500_001] {
    slope = (999_999 - Int(whole)) * 1_000_000 + fraction
    expect_exact(9_999_999, -999_999, slope, offset)
    expect_exact(9_000_001, 999_999, slope, offset)
  }
}

test "the saturation is exact, and stops at 4" (factor: Saturation, saturation: Saturation) {
  var balance = Balance.neutral().numbers(), look = [1.0; 10]
  balance[6] = float(factor)
  look[9] = float(saturation)
  text = shown(balance, look)
  expect is_written_for(text.words().list()[9], min(factor * saturation, 4_000_000_000_000))
}

// The harm would be a shot that nobody has balanced, and that changes.
test "a neutral balance shows just the look" (
  slope: Slope,
  offset: Offset,
  saturation: Saturation,
) {
  var numbers = [float(slope); 10]
  for at in 3..6 { numbers[at] = float(offset) }
  numbers[9] = float(saturation)
  look = look_of(numbers)
  expect Balance.neutral().under(look).text() == look.text()
}
