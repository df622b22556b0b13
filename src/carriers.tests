fn allocated() -> Carriers {
  var carriers = Carriers()
  expect carriers.add_prefix("7123", "telkom")
  expect carriers.add_prefix("71", "safaricom")
  expect carriers.add_prefix("71234", "airtel")
  carriers
}

test "the longest prefix wins" {
  carriers = allocated()
  expect carriers.by_prefix("710000000") == "safaricom"
  expect carriers.by_prefix("712300000") == "telkom"
  expect carriers.by_prefix("712340000") == "airtel"
  expect carriers.by_prefix("771234000") is none
}
