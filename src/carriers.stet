// Which carrier a number belongs to.
must only panic explicitly

import ./numbers { Number, Prefix }

pub type Carrier = Text where 1 <= it.size <= 64, "must have 1 to 64 bytes"

pub type Carriers { prefixes: Map<Text, Carrier> = Map() }

pub fn Carriers.new() -> Carriers { Carriers {} }

// Returns false, and changes nothing, if the prefix already has a carrier.
pub fn Carriers.add_prefix(edit self, prefix: Prefix, carrier: Carrier) -> Bool {
  if @prefixes.has(prefix) { return false }
  @prefixes[prefix] = carrier
  true
}

// The carrier that the number was first allocated to.
pub fn Carriers.by_prefix(self, number: Number) -> Carrier? {
  // The longest prefix that matches decides.
  claim (result is none) == every size in 1..=number.size { not @prefixes.has(number[..size]) }
  claim every size in 1..=number.size {
    if @prefixes.has(number[..size])
        and every longer in size + 1..=number.size { not @prefixes.has(number[..longer]) } {
      result == @prefixes.get(number[..size])
    }
  }

  for size in reverse 1..number.size + 1 {
    if @prefixes.get(number[..size]) is some(carrier) { return carrier }
  }

  none
}
