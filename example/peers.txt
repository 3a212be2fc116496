peer ams-1
  address 192.0.2.1
  as 64510
  region europe
  hold-time 90
  password tulip-Example-41

peer sin-1
  address 2001:db8::1
  as 64511
  region asia
  max-prefixes 5000
