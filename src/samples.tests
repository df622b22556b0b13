// The data that the tests share.
import json { Json }
import ./data_files { Files }

pub const prefixes = """
  prefix,carrier
  071,safaricom
  073,airtel
  077,telkom

  """

pub const transfers = """
  number,carrier,effective
  +254 710 000001,airtel,2020-03-01T00:00:00+03:00
  0710000001,telkom,9999-01-01T00:00:00Z

  """

pub const routes = """
  route,carrier,price,alphabets
  direct,safaricom,80,gsm7 ucs2
  budget,safaricom,45,gsm7
  direct,airtel,60,gsm7 ucs2

  """

pub const labels = """
  route,carrier,label
  direct,safaricom,DUKA
  budget,safaricom,DUKA
  direct,airtel,DUKA

  """

pub fn files() -> Files { Files { prefixes, transfers, routes, labels } }

pub data Lookup {
  id: Text = "a",
  number: Text = "0712345678",
  label: Text = "DUKA",
  length: Int = 161,
  alphabet: Text = "gsm7",
}

pub Lookup is Json

pub data TextLookup {
  id: Text = "a",
  number: Text = "0712345678",
  label: Text = "DUKA",
  text: Text,
  alphabet: Text? = none,
}

pub TextLookup is Json
