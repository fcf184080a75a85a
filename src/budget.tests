fn parse(text: Str) -> Budget? { Budget.read(text) }

test parse {
  "0"      => :size(0)
  "500MB"  => :size(500_000_000)
  "64KiB"  => :size(65_536)
  "0.25%"  => :share(2500)
  "100%"   => :share(1_000_000)
  "100.1%" => none
  "-1%"    => none
  "-1"     => none
  "%"      => none
  "lots"   => none
  "900PB"  => none
}

test in_bytes {
  :share(10_000), 199                       => 1
  :share(1_000_000), 72_057_594_037_927_935 => 72_057_594_037_927_935
  none, 1000                                => 20_000_000
  none, 4_000_000_000_000                   => 40_000_000_000
}
