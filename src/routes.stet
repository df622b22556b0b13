// The routes to each carrier, and which of them can carry a message.
must only panic explicitly

import json { Json }
import ./carriers { Carrier }
import ./messages { Alphabet, Label, Message, Parts }

// With these limits, all of a carrier's routes fit in one datagram.
pub const max_per_carrier = 128
pub type RouteName = Text where 1 <= it.size <= 64, "must have 1 to 64 bytes"

// Whole units per part. The limit keeps a total under 2^53, so no sender's JSON reader rounds it.
pub type Price = Int where 0 <= it <= 1_000_000_000_000

// A route's terms for one carrier.
pub data Route {
  name: RouteName,
  price: Price,
  alphabets: List<Alphabet>,
  labels: Set<Text> = Set(),
}

pub data Offer { route: RouteName, alphabet: Alphabet, parts: Parts, price: Price, total: Int }
pub Offer is Json

pub type Routes { by_carrier: Map<Text, List<Route>> = Map() }
  // A carrier has each route once, so a route has one price there, and one set of labels.
  claim every _, routes in @by_carrier { routes.all_distinct(route => route.name) }
  claim every _, routes in @by_carrier { routes.size <= max_per_carrier }

pub spec fn Routes.listed(self, carrier: Str) -> [Route] { @by_carrier.get(carrier) else [] }

pub fn Routes.reaches(self, carrier: Str) -> Bool {
  @by_carrier.get(carrier) is some(routes) and not routes.is_empty()
}

pub type AddResult = added | repeated | too_many

pub fn Routes.new() -> Routes {
  claim every carrier: Text { result.listed(carrier).is_empty() }

  Routes {}
}

pub fn Routes.add(edit self, carrier: Carrier, take route: Route) -> AddResult {
  spec before = (old self).listed(carrier)
  spec is_repeated = before.any(other => other.name == (old route).name)

  claim (result is :repeated) == is_repeated
  claim (result is :added) == (not is_repeated and before.size < max_per_carrier)

  // The route is recorded as it was given, and for this carrier alone.
  claim identical(@listed(carrier), if result is :added { before + [old route] } else { before })
  claim every other: Text {
    other == carrier or identical(@listed(other), (old self).listed(other))
  }

  edit routes = @by_carrier.get_or_insert(carrier, [])
  if routes.any(other => other.name == route.name) { return :repeated }
  if routes.size >= max_per_carrier { return :too_many }
  routes.push(route)
  :added
}

// Returns false if no route of that name goes to the carrier.
pub fn Routes.register(edit self, carrier: Carrier, name: RouteName, label: Label) -> Bool {
  spec before = (old self).listed(carrier)

  claim result == before.any(route => route.name == name)

  // **Labels.** The label lands on just this route to this carrier, and nothing else changes.
  claim @listed(carrier).size == before.size
  claim every i, route in @listed(carrier) {
    identical(route, Route { ..before[i], labels: route.labels }) and every text: Text {
      route.labels.has(text) == (before[i].labels.has(text) or route.name == name and text == label)
    }
  }

  claim every other: Text {
    other == carrier or identical(@listed(other), (old self).listed(other))
  }

  edit routes = @by_carrier.get(carrier) else return false
  edit route = routes.first_where(each => each.name == name) else return false
  route.labels.add(label)
  true
}

spec fn Route.carries_in(self, message: Message, alphabet: Alphabet) -> Bool {
  @labels.has(message.label) and @alphabets.has(alphabet) and message.parts_in(alphabet) is not none
}

spec fn Route.carries(self, message: Message) -> Bool {
  @carries_in(message, :gsm7) or @carries_in(message, :ucs2)
}

// Routes with the same total are in order of name, so the order of the rows never matters.
pub fn Routes.offers(self, carrier: Carrier, message: Message) -> List<Offer> {
  spec listed = @listed(carrier)

  // **Only able routes.** Each offer is for a route to this carrier that has the message's label
  // and one of its alphabets, which is GSM-7 if it can be. It's at exactly that route's price for
  // each part in that alphabet.
  claim every offer in result {
    any route in listed {
      route.name == offer.route
        and route.price == offer.price
        and route.carries_in(message, offer.alphabet)
        and (offer.alphabet is :gsm7) == route.carries_in(message, :gsm7)
    }
  }

  claim every offer in result {
    offer.parts == message.parts_in(offer.alphabet) and offer.total == offer.price * offer.parts
  }

  // **Every able route once, cheapest first.**
  claim every route in listed {
    if route.carries(message) {
      any offer in result { offer.route == route.name and offer.price == route.price }
    }
  }

  claim result.size == listed.count(route => route.carries(message))
  claim every i in 1..result.size { result[i - 1].total <= result[i].total }

  // No route is offered twice, and a tie goes by name.
  claim result.all_distinct(offer => offer.route)
  claim every i in 1..result.size {
    if result[i - 1].total == result[i].total { result[i - 1].route < result[i].route }
  }

  // A sender who takes the first offer couldn't have paid less.
  claim every offer in result { result[0].total <= offer.total }

  routes = @by_carrier.get(carrier) else return []
  var able = routes.filter_map(route => route.offer(message))
  prove able.all_distinct(offer => offer.route)
  able.sort_by(offer => (offer.total, offer.route[..]))
  able
}

// Returns none if the route can't carry the message.
fn Route.offer(self, message: Message) -> Offer? {
  if not @labels.has(message.label) { return none }
  @offer_in(message, :gsm7) else @offer_in(message, :ucs2)
}

fn Route.offer_in(self, message: Message, alphabet: Alphabet) -> Offer? {
  if not @alphabets.has(alphabet) { return none }
  parts = try message.parts_in(alphabet)
  Offer { route: @name, alphabet, parts, price: @price, total: @price * parts }
}
