// Compares the whole path, from CSV text and a datagram to the reply, with a plain reading of the
// spec. Each type has few values, so that rows and lookups often meet.
import json
import ./directory { Files }
import ./protocol
import ./samples { Lookup }

table Customer | digits: Str {
  amina        | "710000001"
  baraka       | "730000001"
}

table Spelling  | lead_in: Str {
  local         | "0"
  bare          | ""
  international | "+254 "
  dialed        | "00254-"
}

type Carrier = safaricom | airtel
type RouteName = alpha | beta | gamma
type Label = bank | shop
type Alphabet = gsm7 | ucs2
type Few = Int where 0 <= it <= 3

data Transfer { customer: Customer, spelling: Spelling, to: Carrier, second: Few }
data Route { route: RouteName, to: Carrier, price: Few, only: Alphabet?, labels: Set<Label> }
data World { transfers: List<Transfer>, routes: List<Route> }

// The server refuses rows that contradict each other, which directory.tests covers.
fn World.without_conflicts(self) -> World {
  World {
    transfers: Map.of(@transfers, row => ((row.customer, row.second), row)).values(),
    routes: Map.of(@routes, row => ((row.route, row.to), row)).values(),
  }
}

fn World.files(self) -> Files {
  var files = Files {
    prefixes: samples.prefixes,
    transfers: "number,carrier,effective\n",
    routes: "route,carrier,price,alphabets\n",
    labels: "route,carrier,label\n",
  }

  for row in @transfers {
    number = "{row.spelling.lead_in}{row.customer.digits}"
    files.transfers += "{number},{row.to.name},1970-01-01T03:00:0{row.second}+03:00\n"
  }

  for row in @routes {
    alphabets = row.only?.name else "ucs2 gsm7"
    files.routes += "{row.route.name},{row.to.name},{row.price},{alphabets}\n"
    for label in row.labels {
      files.labels += "{row.route.name},{row.to.name},{label.name}\n"
    }
  }

  files
}

// Replays the transfers a second at a time.
fn World.carrier(self, customer: Customer, now: Int) -> Carrier {
  var carrier: Carrier = if customer is :amina { :safaricom } else { :airtel }
  for second in 0..=now {
    for row in @transfers {
      if row.customer == customer and row.second == second { carrier = row.to }
    }
  }

  carrier
}

fn World.offers(
  self,
  to: Carrier,
  label: Label,
  alphabet: Alphabet,
  parts: Int,
) -> List<(Text, Int, Int)> {
  able = @routes.filter(
    row => row.to == to and row.labels.has(label) and (row.only else alphabet) == alphabet
  )
  var offers = List<(Text, Int, Int)>()
  for price in 0..=3 {
    for route in RouteName.all {
      if able.any(row => row.route == route and row.price == price) {
        offers.push((route.name, price, price * parts))
      }
    }
  }

  offers
}

fn count_parts(length: Int, alphabet: Alphabet) -> Int {
  (alone, joined) = if alphabet is :gsm7 { (160, 153) } else { (70, 67) }
  var parts = 1
  while length > alone and parts * joined < length { parts += 1 }
  parts
}

type Length = Int where 0 <= it <= 1000

data Question { customer: Customer, label: Label, alphabet: Alphabet, length: Length, now: Few }

test "every spelling gets the model's answer" (generated: World, question: Question) {
  Question { customer, label, alphabet, length, now } = question
  world = generated.without_conflicts()
  loaded = directory.parse(world.files())
  carrier = world.carrier(customer, now)
  parts = count_parts(length, alphabet)

  for spelling in Spelling.all {
    number = "{spelling.lead_in}{customer.digits}"
    request = json.encode(Lookup { number, label: label.name, length, alphabet: alphabet.name })
    text = protocol.reply(loaded, request, Moment.from_seconds(now)) else panic("that's a request")
    reply = json.parse(text)
    offers = reply.at("routes")
      .items()
      .map(offer => (offer.at("route").text(), offer.at("price").int(), offer.at("total").int()))
    expect reply.at("number").text() == "+254{customer.digits}"
    expect reply.at("carrier").text() == carrier.name
    expect reply.at("parts").int() == parts
    expect offers == world.offers(carrier, label, alphabet, parts)
  }
}
