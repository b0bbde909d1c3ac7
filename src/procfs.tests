test parse_uptime {
  "61.25 197.35\n" => 61_250
  "-1.00 0.00\n"   => none
  ""               => none
}

test parse_busy {
  "cpu  1 2 4 8 16 32 64 128 256 512\ncpu0 1 1 1 1 1 1 1 1 1 1\n" => 1030
  "cpu  1 2 4 8\n"                         => none
  "cpu  9223372036854775807 1 0 0 0 0 0\n" => none
  ""                                       => none
}
