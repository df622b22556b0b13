route,carrier,price,alphabets
direct,safaricom,80,gsm7 ucs2
direct,airtel,60,gsm7 ucs2
direct,telkom,70,gsm7 ucs2
budget,safaricom,45,gsm7
budget,airtel,35,gsm7
