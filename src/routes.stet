// The routes to each carrier, and which of them can carry a message.
must only panic explicitly

import json { Json }
import ./carriers { Carrier }
import ./messages { Alphabet, Label, Message }

// With these limits, all of a carrier's routes fit in one datagram.
pub const max_per_carrier = 128
pub type RouteName = Text where 1 <= it.size <= 64, "must have 1 to 64 bytes"

// Whole units per part. The limit keeps a total under 2^53, so no sender's JSON reader rounds it.
pub type Price = Int where 0 <= it <= 1_000_000_000_000

// A route's terms for one carrier.
pub data Route {
  name: RouteName,
  price: Price,
  alphabets: List<Alphabet>,
  labels: Set<Text> = Set(),
}

pub data Offer { route: RouteName, price: Price, total: Int }
pub Offer is Json

pub type Routes { by_carrier: Map<Text, List<Route>> = Map() }

pub type AddResult = added | repeated | too_many

pub fn Routes.new() -> Routes { Routes {} }

pub fn Routes.add(edit self, carrier: Carrier, take route: Route) -> AddResult {
  edit routes = @by_carrier.get_or_insert(carrier, [])
  if routes.any(other => other.name == route.name) { return :repeated }
  if routes.size >= max_per_carrier { return :too_many }
  routes.push(route)
  :added
}

// Returns false if no route of that name goes to the carrier.
pub fn Routes.register(edit self, carrier: Carrier, name: RouteName, label: Label) -> Bool {
  edit routes = @by_carrier.get(carrier) else return false
  edit route = routes.first_where(each => each.name == name) else return false
  route.labels.add(label)
  true
}

// Routes with the same price are in order of name, so the order of the rows never matters.
pub fn Routes.offers(self, carrier: Carrier, message: Message) -> List<Offer> {
  spec listed = @by_carrier.get(carrier) else []

  // **Only able routes.** Each offer is for a route to this carrier that has the message's label
  // and alphabet, at exactly that route's price for each part.
  claim every offer in result {
    any route in listed {
      route.name == offer.route
        and route.price == offer.price
        and route.labels.has(message.label)
        and route.alphabets.has(message.alphabet)
    }
  }

  claim every offer in result { offer.total == offer.price * message.parts }

  // **Every able route once, cheapest first.**
  claim every route in listed {
    if route.labels.has(message.label) and route.alphabets.has(message.alphabet) {
      any offer in result { offer.route == route.name and offer.price == route.price }
    }
  }

  claim result.size == listed.count(
    route => route.labels.has(message.label) and route.alphabets.has(message.alphabet)
  )
  claim every i in 1..result.size { result[i - 1].price <= result[i].price }

  // A sender who takes the first offer couldn't have paid less.
  claim every offer in result { result[0].total <= offer.total }

  routes = @by_carrier.get(carrier) else return []
  routes
    .filter_map(route => route.offer(message))
    .sorted_by(offer => (offer.price, offer.route[..]))
}

// Returns none if the route can't carry the message.
fn Route.offer(self, message: Message) -> Offer? {
  if not @labels.has(message.label) or not @alphabets.has(message.alphabet) { return none }
  Offer { route: @name, price: @price, total: @price * message.parts }
}
