// A shot's balance, which matches its camera to the others in its group, and the values that it
// gives under the group's look.
must not panic

import server/store
import ./looks { Cdl, Channel, Look, decimal_places, format }

const max_saturation_millionths = 4_000_000

// Three gains, three lifts and the saturation factor, as a client writes them.
pub type BalanceNumbers = [F64; 7]

pub data ChannelBalance { gain: F64, lift: F64 }

pub type Balance {
  pub readonly red: ChannelBalance,
  pub readonly green: ChannelBalance,
  pub readonly blue: ChannelBalance,
  pub readonly saturation: F64,
}
  where red.is_in_range()
    and green.is_in_range()
    and blue.is_in_range()
    and 0.0 <= saturation <= 4.0

fn ChannelBalance.is_in_range(self) -> Bool { 0.0 <= @gain <= 10.0 and -1.0 <= @lift <= 1.0 }

pub Balance is store.Row

// The balance that shows a group's look as it is.
pub fn Balance.neutral() -> Balance {
  channel = ChannelBalance { gain: 1.0, lift: 0.0 }
  Balance { red: channel, green: channel, blue: channel, saturation: 1.0 }
}

// Returns none if a number is out of range once it's rounded.
pub fn Balance.from_numbers(numbers: BalanceNumbers) -> Balance? {
  // A balance is just the numbers that were given, rounded. It's never clamped.
  claim if result is some(balance) {
    balance.saturation == numbers[6].round_to(6)
      and every at, channel in [balance.red, balance.green, balance.blue] {
        channel.gain == numbers[at].round_to(6) and channel.lift == numbers[at + 3].round_to(6)
      }
  }

  claim (result is not none)
    == ((every at in 0..3 { 0.0 <= numbers[at].round_to(6) <= 10.0 })
      and (every at in 3..6 { -1.0 <= numbers[at].round_to(6) <= 1.0 })
      and 0.0 <= numbers[6].round_to(6) <= 4.0)

  red = try ChannelBalance.rounded(gain: numbers[0], lift: numbers[3])
  green = try ChannelBalance.rounded(gain: numbers[1], lift: numbers[4])
  blue = try ChannelBalance.rounded(gain: numbers[2], lift: numbers[5])
  saturation = numbers[6].round_to(decimal_places)
  if 0.0 <= saturation <= 4.0 { Balance { red, green, blue, saturation } } else { none }
}

fn ChannelBalance.rounded(gain: F64, lift: F64) -> ChannelBalance? {
  channel = ChannelBalance {
    gain: gain.round_to(decimal_places),
    lift: lift.round_to(decimal_places),
  }

  if channel.is_in_range() { channel } else { none }
}

fn Balance.numbers(self) -> BalanceNumbers {
  [@red.gain, @green.gain, @blue.gain, @red.lift, @green.lift, @blue.lift, @saturation]
}

pub fn Balance.text(self) -> Text { format(@numbers()) }

// What a shot with this balance shows, if its group has this look.
pub fn Balance.under(self, look: Look) -> Cdl {
  // **Bounds.** No balance makes a slope or a power negative, or takes the saturation out of range.
  claim every channel in [result.red, result.green, result.blue] {
    channel.slope >= 0.0 and channel.power >= 0.0
  }

  claim 0.0 <= result.saturation <= 4.0

  // **Values.** Each is its exact result, to the nearest millionth, and the saturation stops at 4.
  claim is_balanced(@red, look.values.red, result.red)
    and is_balanced(@green, look.values.green, result.green)
    and is_balanced(@blue, look.values.blue, result.blue)
  claim is_nearest(
    result.saturation,
    min(millionths(@saturation) * millionths(look.values.saturation), 4_000_000_000_000),
  )

  saturation = multiply_add(@saturation, look.values.saturation, 0.0)
  Cdl {
    red: @red.under(look.values.red),
    green: @green.under(look.values.green),
    blue: @blue.under(look.values.blue),
    saturation: from_millionths(min(saturation, max_saturation_millionths)),
  }
}

spec fn is_balanced(balance: ChannelBalance, group: Channel, shown: Channel) -> Bool {
  is_nearest(shown.slope, millionths(balance.gain) * millionths(group.slope))
    and is_nearest(
      shown.offset,
      millionths(balance.lift) * millionths(group.slope) + millionths(group.offset) * 1_000_000,
    )
    and shown.power == group.power
}

spec fn is_nearest(shown: F64, trillionths: Int) -> Bool {
  shown.abs() <= 2e7 and (millionths(shown) * 1_000_000 - trillionths).abs() <= 500_000
}

spec fn millionths(value: F64) -> Int { (value * 1e6).round().to_int() else 0 }

fn ChannelBalance.under(self, group: Channel) -> Channel {
  require @is_in_range(), 0.0 <= group.slope <= 1e6, -1e6 <= group.offset <= 1e6

  Channel {
    slope: from_millionths(multiply_add(@gain, group.slope, 0.0)),
    offset: from_millionths(multiply_add(@lift, group.slope, group.offset)),
    power: group.power,
  }
}

// Returns factor × value + added, to the nearest millionth. The exact answer can have 19 digits,
// and a float that's near it may round the other way, so this works in whole numbers.
fn multiply_add(factor: F64, value: F64, added: F64) -> Int {
  require -10.0 <= factor <= 10.0, -1e6 <= value <= 1e6, -1e6 <= added <= 1e6

  product = to_millionths(factor).mul_div(to_millionths(value), 1_000_000, :half_up) else never
  product + to_millionths(added)
}

fn to_millionths(value: F64) -> Int {
  require -1e6 <= value <= 1e6
  claim result == millionths(value)
  claim -1_000_000_000_000 <= result <= 1_000_000_000_000
  claim if value >= 0.0 { result >= 0 }
  claim if -10.0 <= value <= 10.0 { -10_000_000 <= result <= 10_000_000 }

  (value * 1e6).round().to_int() else never
}

fn from_millionths(count: Int) -> F64 {
  require -11_000_000_000_000 <= count <= 11_000_000_000_000
  claim millionths(result) == count and result.abs() <= 2e7
  claim if count >= 0 { result >= 0.0 }

  F64(count) / 1e6
}
