fn sample() -> Routes {
  var routes = Routes()
  for route in [
    Route { name: "premium", price: 90, alphabets: [:gsm7, :ucs2] },
    Route { name: "direct", price: 90, alphabets: [:gsm7, :ucs2] },
    Route { name: "budget", price: 35, alphabets: [:gsm7] },
  ] {
    expect routes.add("airtel", route) == :added and routes.add("telkom", route) == :added
    expect routes.register("airtel", route.name, "DUKA")
  }

  expect routes.register("airtel", "premium", "BENKI")
  routes
}

fn offered(carrier: Carrier, label: Label, alphabet: Alphabet) -> Text {
  sample()
    .offers(carrier, Message.only_in(alphabet, label, 3))
    .map(offer => "{offer.route}={offer.total}")
    .join(" ")
}

test "the cheapest route is first, and a tie goes by name" {
  expect offered("airtel", "DUKA", :gsm7) == "budget=105 direct=270 premium=270"
}

test "a cheaper route isn't offered without the alphabet or the label" {
  expect offered("airtel", "DUKA", :ucs2) == "direct=270 premium=270"
  expect offered("airtel", "BENKI", :gsm7) == "premium=270"
}

test "a label counts only as it's spelled, and for the carrier that it's registered with" {
  expect offered("airtel", "Duka", :gsm7) == ""
  expect offered("telkom", "DUKA", :gsm7) == ""
}

test "a carrier may have no routes" { expect offered("safaricom", "DUKA", :gsm7) == "" }

test "each route uses GSM-7 if it can, and the lowest total is first whatever its price" {
  var routes = sample()
  expect routes.add("airtel", Route { name: "wide", price: 30, alphabets: [:ucs2] }) == :added
  expect routes.register("airtel", "wide", "DUKA")
  offers = routes.offers("airtel", Message { label: "DUKA", gsm7_parts: 1, ucs2_parts: 3 })
  expect offers.map(offer => "{offer.route} {offer.alphabet.name} {offer.parts} {offer.total}")
    == ["budget gsm7 1 35", "direct gsm7 1 90", "premium gsm7 1 90", "wide ucs2 3 90"]
}
