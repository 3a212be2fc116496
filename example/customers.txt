customer acme   64500:2 64500:110 64500:666
customer globex 64500:2 64500:13
