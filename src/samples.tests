// The data that the tests share.
import ./directory { Files }

pub const prefixes = """
  prefix,carrier
  071,safaricom
  073,airtel
  077,telkom

  """

pub fn files() -> Files { Files { prefixes } }
