# The communities that AS64500 publishes.
regions europe asia

64500:666 discard
64500:110 no-announce region europe
64500:2   prepend 2
64500:13  prepend 3 as 64511
