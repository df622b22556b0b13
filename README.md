# Text message route lookup

A UDP server that normalizes Kenyan mobile numbers. SPEC.md says what it will do when it's finished.
