// The data that the tests share.
import ./directory { Files }

pub const prefixes = """
  prefix,carrier
  071,safaricom
  073,airtel
  077,telkom

  """

pub const transfers = """
  number,carrier,effective
  +254 710 000001,airtel,2020-03-01T00:00:00+03:00
  0710000001,telkom,9999-01-01T00:00:00Z

  """

pub fn files() -> Files { Files { prefixes, transfers } }
