number,carrier,effective
0712345678,airtel,2025-03-01T00:00:00+03:00
+254733000111,safaricom,2024-06-10T09:30:00+03:00
+254733000111,telkom,2026-01-15T00:00:00+03:00
