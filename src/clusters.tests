fn parse(text: Str) -> Int? { Cluster.read(text)?.size }

test parse {
  "1"      => 1
  "512"    => 512
  "4KiB"   => 4096
  "65536"  => 65_536
  "0"      => none
  "3000"   => none
  "4kB"    => none
  "128KiB" => none
  "-4096"  => none
  "1%"     => none
}

fn freed_in(size: ClusterSize, length: Size, packed: Size) -> Size {
  Cluster { size }.freed(length, packed)
}

test freed_in {
  1, 672, 89          => 583
  512, 672, 89        => 512
  4096, 4096, 1       => 0
  4096, 4097, 4096    => 4096
  4096, 8192, 4097    => 0
  4096, 65_536, 4096  => 61_440
  4096, 65_536, 4097  => 57_344
  65_536, 65_536, 100 => 0
}
