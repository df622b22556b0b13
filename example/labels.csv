route,carrier,label
direct,safaricom,DUKA
direct,airtel,DUKA
direct,telkom,DUKA
budget,airtel,DUKA
direct,safaricom,My Bank
