prefix,carrier
070,safaricom
071,safaricom
072,safaricom
011,safaricom
073,airtel
010,airtel
077,telkom
