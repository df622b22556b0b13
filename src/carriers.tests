fn allocated() -> Carriers {
  var carriers = Carriers()
  expect carriers.add_prefix("7123", "telkom")
  expect carriers.add_prefix("71", "safaricom")
  expect carriers.add_prefix("71234", "airtel")
  carriers
}

test "the longest prefix wins" {
  carriers = allocated()
  expect carriers.by_prefix("710000000") == "safaricom"
  expect carriers.by_prefix("712300000") == "telkom"
  expect carriers.by_prefix("712340000") == "airtel"
  expect carriers.by_prefix("771234000") is none
}

fn moved(carrier: Carrier, seconds: u16) -> Transfer {
  Transfer { carrier, effective: Moment.from_seconds(seconds) }
}

test "a transfer applies from its exact instant, and to that number alone" {
  var carriers = allocated()
  transfer = moved("airtel", 100)
  expect carriers.add_transfer("710000000", transfer)
  expect carriers.carrier_at("710000000", transfer.effective - 1us) == "safaricom"
  expect carriers.carrier_at("710000000", transfer.effective) == "airtel"
  expect carriers.carrier_at("710000001", transfer.effective) == "safaricom"
}

test "transfers apply in order of time, however they were listed" {
  var carriers = allocated()
  for transfer in [moved("safaricom", 300), moved("airtel", 100), moved("telkom", 200)] {
    expect carriers.add_transfer("710000000", transfer)
  }

  (seconds, carrier) = each((99, "safaricom"), (199, "airtel"), (299, "telkom"), (300, "safaricom"))
  expect carriers.carrier_at("710000000", Moment.from_seconds(seconds)) == carrier
}

test "a transferred number needs no prefix" {
  var carriers = allocated()
  expect carriers.add_transfer("799000000", moved("airtel", 100))
  expect carriers.carrier_at("799000000", Moment.from_seconds(99)) is none
  expect carriers.carrier_at("799000000", Moment.from_seconds(100)) == "airtel"
}

test "a transfer may be repeated, but not contradicted" {
  var carriers = allocated()
  for _ in 0..2 {
    expect carriers.add_transfer("710000000", moved("airtel", 100))
  }

  expect not carriers.add_transfer("710000000", moved("telkom", 100))
  expect carriers.carrier_at("710000000", Moment.from_seconds(100)) == "airtel"
}
