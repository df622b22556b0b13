// Which carrier a number belongs to at a given time.
must only panic explicitly

import ./numbers { Number, Prefix }

pub type Carrier = Text where 1 <= it.size <= 64, "must have 1 to 64 bytes"

pub data Transfer { carrier: Carrier, effective: Moment }

pub type Carriers {
  prefixes: Map<Text, Carrier> = Map(),
  transfers: Map<Text, List<Transfer>> = Map(),  // by number, and in no particular order
}
  // A number has at most one transfer at any instant, so it never goes to two carriers at once, and
  // repeats take no room.
  claim every _, history in @transfers { history.all_distinct(transfer => transfer.effective) }

pub fn Carriers.new() -> Carriers {
  claim every digits: Text {
    result.allocation(digits) is none and result.history(digits).is_empty()
  }

  Carriers {}
}

pub spec fn Carriers.allocation(self, prefix: Str) -> Carrier? { @prefixes.get(prefix) }

// Returns false, and changes nothing, if the prefix already has a carrier.
pub fn Carriers.add_prefix(edit self, prefix: Prefix, carrier: Carrier) -> Bool {
  spec before = (old self).allocation(prefix)

  claim result == (before is none)
  claim @allocation(prefix) == (before else carrier)
  claim every other: Text {
    other == prefix or @allocation(other) == (old self).allocation(other)
  }

  claim identical(@transfers, old @transfers)

  if @prefixes.has(prefix) { return false }
  @prefixes[prefix] = carrier
  true
}

pub spec fn Carriers.history(self, number: Str) -> [Transfer] { @transfers.get(number) else [] }

// Returns false, and changes nothing, if the number goes to another carrier at the same instant.
pub fn Carriers.add_transfer(edit self, number: Number, take transfer: Transfer) -> Bool {
  spec before = (old self).history(number)

  claim result == every other in before {
    other.effective != transfer.effective or other.carrier == transfer.carrier
  }

  claim @history(number)
    == if result and not before.has(transfer) { before + [transfer] } else { before }

  // One customer's transfer never moves anyone else.
  claim identical(@prefixes, old @prefixes)
  claim every other: Text {
    other == number or @history(other) == (old self).history(other)
  }

  edit history = @transfers.get_or_insert(number, [])
  if history.any(other => other.effective == transfer.effective and other != transfer) {
    return false
  }

  history.push_unique(transfer)
  true
}

// Returns none if the number has neither a prefix nor a transfer that's in effect.
pub fn Carriers.carrier_at(self, number: Number, now: Moment) -> Carrier? {
  spec history = @history(number)

  // **Transfers.** The prefix decides until a transfer takes effect, and then the latest one does.
  claim if history.all(transfer => now < transfer.effective) {
    result == @by_prefix(number)
  } else {
    any latest in history {
      result == latest.carrier
        and latest.effective <= now
        and not history.any(other => latest.effective < other.effective <= now)
    }
  }

  // Whichever of the latest transfers is picked, the answer is the same.
  claim every latest in history {
    if latest.effective <= now
        and not history.any(other => latest.effective < other.effective <= now) {
      result == latest.carrier
    }
  }

  transfers = @transfers.get(number) else return @by_prefix(number)
  in_effect = transfers.filter(transfer => transfer.effective <= now)
  in_effect.max_by(transfer => transfer.effective)?.carrier else @by_prefix(number)
}

// The carrier that the number was first allocated to.
fn Carriers.by_prefix(self, number: Number) -> Carrier? {
  // The longest prefix that matches decides.
  claim (result is none) == every size in 1..=number.size { not @prefixes.has(number[..size]) }
  claim every size in 1..=number.size {
    if @prefixes.has(number[..size])
        and every longer in size + 1..=number.size { not @prefixes.has(number[..longer]) } {
      result == @prefixes.get(number[..size])
    }
  }

  for size in reverse 1..number.size + 1 {
    if @prefixes.get(number[..size]) is some(carrier) { return carrier }
  }

  none
}
