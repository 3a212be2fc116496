peer ams-1 {
  address 192.0.2.1
  as 64510
  region europe
  hold-time 90
  auth-ref peers.txt#ams-1
  export first-match {
    from acme tag 64500:666 discard
    from acme tag 64500:110 no-announce
    from acme tag 64500:2 prepend 2
    from globex tag 64500:2 prepend 2
    otherwise announce
  }
}

peer sin-1 {
  address 2001:db8::1
  as 64511
  region asia
  max-prefixes 5000
  export first-match {
    from acme tag 64500:666 discard
    from globex tag 64500:13 prepend 3
    from acme tag 64500:2 prepend 2
    from globex tag 64500:2 prepend 2
    otherwise announce
  }
}
