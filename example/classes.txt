# What we sell.
class standard all except 64500:666
class full     all
