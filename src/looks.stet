// A look, and what a trim does to one. No other module can make a Look, so none can make one that's
// out of bounds.
must not panic

import server/store

pub const decimal_places = 6
const max_saturation = 4.0

// The spec has no upper limit. This one is far past any real look, and keeps every decimal place
// well within a float's precision.
const max_magnitude = 1_000_000.0

pub data Channel { slope: F64, offset: F64, power: F64 }
Channel is vector

// The ten numbers of an ASC color decision list. They're either a look's values or a nudge to them.
pub data Cdl { red: Channel, green: Channel, blue: Channel, saturation: F64 }
Cdl is vector

// A trim to a group's own look. The other kind of trim is a BALANCE.
pub type LookTrimKind = set | nudge
pub data LookTrim { kind: LookTrimKind, values: Cdl }

// **Bounds.** No slope or power is below zero, the saturation is in its range, and nothing is NaN.
// `must not panic` has this proved of every Look that's made, and it's tested of each that's
// loaded.
pub type Look { pub readonly values: Cdl }
  where is_bounded(values.red)
    and is_bounded(values.green)
    and is_bounded(values.blue)
    and 0.0 <= values.saturation <= 4.0
  // Balancing relies on this, to count a look's numbers in whole millionths.
  claim is_small(@values.red) and is_small(@values.green) and is_small(@values.blue)

fn is_bounded(channel: Channel) -> Bool {
  channel.slope >= 0.0 and channel.power >= 0.0 and not channel.offset.is_nan()
}

fn is_small(channel: Channel) -> Bool {
  channel.slope <= 1e6 and -1e6 <= channel.offset <= 1e6 and channel.power <= 1e6
}

pub Look is store.Row

// The look that leaves a picture as it is.
pub fn Look.neutral() -> Look {
  channel = Channel { slope: 1.0, offset: 0.0, power: 1.0 }
  Look { values: Cdl { red: channel, green: channel, blue: channel, saturation: 1.0 } }
}

// Returns none if the values would be out of range. A nudge is clamped to the spec's bounds first,
// so only max_magnitude can refuse one.
pub fn Look.trimmed(self, trim: LookTrim) -> Look? {
  // **New values.** A SET leaves each of its numbers, rounded, and nothing of the old look.
  claim if trim.kind is :set and result is some(look) {
    is_set(trim.values.red, look.values.red)
      and is_set(trim.values.green, look.values.green)
      and is_set(trim.values.blue, look.values.blue)
      and look.values.saturation == trim.values.saturation.round_to(6)
  }

  // A SET is never clamped. It's accepted just when all of its rounded numbers are in range.
  claim if trim.kind is :set {
    (result is not none)
      == (can_be_set(trim.values.red)
        and can_be_set(trim.values.green)
        and can_be_set(trim.values.blue)
        and 0.0 <= trim.values.saturation.round_to(6) <= 4.0)
  }

  // **Nudges.** Each number moves by its own part of the nudge, and stops at its bound.
  claim if trim.kind is :nudge and result is some(look) {
    is_nudged(@values.red, trim.values.red, look.values.red)
      and is_nudged(@values.green, trim.values.green, look.values.green)
      and is_nudged(@values.blue, trim.values.blue, look.values.blue)
      and look.values.saturation
        == min(max(moved(@values.saturation, trim.values.saturation), 0.0), 4.0)
  }

  // A nudge is never refused for how far it lowers a slope or a power, or moves the saturation.
  claim if trim.kind is :nudge {
    (result is not none)
      == (stays_small(@values.red, trim.values.red)
        and stays_small(@values.green, trim.values.green)
        and stays_small(@values.blue, trim.values.blue)
        and not moved(@values.saturation, trim.values.saturation).is_nan())
  }

  values = match trim.kind {
    :set => trim.values.rounded()
    :nudge => (@values + trim.values).rounded().clamped()
  }

  if values.is_in_range() { Look { values } } else { none }
}

spec fn is_set(given: Channel, after: Channel) -> Bool {
  after.slope == given.slope.round_to(6)
    and after.offset == given.offset.round_to(6)
    and after.power == given.power.round_to(6)
}

spec fn can_be_set(given: Channel) -> Bool {
  0.0 <= given.slope.round_to(6) <= 1e6
    and -1e6 <= given.offset.round_to(6) <= 1e6
    and 0.0 <= given.power.round_to(6) <= 1e6
}

spec fn moved(value: F64, change: F64) -> F64 { (value + change).round_to(6) }

spec fn is_nudged(before: Channel, nudge: Channel, after: Channel) -> Bool {
  after.slope == max(moved(before.slope, nudge.slope), 0.0)
    and after.offset == moved(before.offset, nudge.offset)
    and after.power == max(moved(before.power, nudge.power), 0.0)
}

spec fn stays_small(before: Channel, nudge: Channel) -> Bool {
  moved(before.slope, nudge.slope) <= 1e6
    and -1e6 <= moved(before.offset, nudge.offset) <= 1e6
    and moved(before.power, nudge.power) <= 1e6
}

// Values are kept just as they're shown, so that nudges can't build up an error that nobody sees.
fn Cdl.rounded(self) -> Cdl {
  Cdl {
    red: @red.rounded(),
    green: @green.rounded(),
    blue: @blue.rounded(),
    saturation: @saturation.round_to(decimal_places),
  }
}

fn Channel.rounded(self) -> Channel {
  Channel {
    slope: @slope.round_to(decimal_places),
    offset: @offset.round_to(decimal_places),
    power: @power.round_to(decimal_places),
  }
}

fn Cdl.clamped(self) -> Cdl {
  Cdl {
    red: @red.clamped(),
    green: @green.clamped(),
    blue: @blue.clamped(),
    saturation: @saturation.clamp(0.0, max_saturation),
  }
}

fn Channel.clamped(self) -> Channel {
  Channel { slope: max(@slope, 0.0), offset: @offset, power: max(@power, 0.0) }
}

fn Cdl.is_in_range(self) -> Bool {
  @red.is_in_range()
    and @green.is_in_range()
    and @blue.is_in_range()
    and 0.0 <= @saturation <= max_saturation
}

fn Channel.is_in_range(self) -> Bool {
  0.0 <= @slope <= max_magnitude
    and -max_magnitude <= @offset <= max_magnitude
    and 0.0 <= @power <= max_magnitude
}

// The numbers are in the usual order: three slopes, three offsets, three powers and the saturation.
pub fn Cdl.from_numbers(numbers: [F64; 10]) -> Cdl {
  Cdl {
    red: Channel { slope: numbers[0], offset: numbers[3], power: numbers[6] },
    green: Channel { slope: numbers[1], offset: numbers[4], power: numbers[7] },
    blue: Channel { slope: numbers[2], offset: numbers[5], power: numbers[8] },
    saturation: numbers[9],
  }
}

pub fn Cdl.slopes(self) -> Text { format([@red.slope, @green.slope, @blue.slope]) }

pub fn Cdl.offsets(self) -> Text { format([@red.offset, @green.offset, @blue.offset]) }

pub fn Cdl.powers(self) -> Text { format([@red.power, @green.power, @blue.power]) }

pub fn Cdl.saturation_text(self) -> Text { format([@saturation]) }

pub fn Cdl.text(self) -> Text { "{@slopes()} {@offsets()} {@powers()} {@saturation_text()}" }

pub fn Look.text(self) -> Text { @values.text() }

pub fn format(numbers: [F64]) -> Text { numbers.map(it => it.to_fixed(decimal_places)).join(" ") }
