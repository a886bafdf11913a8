test after {
  3       => 4
  999_998 => 999_999
  999_999 => 1
}

test named {
  "7"                       => 7
  "1"                       => 1
  "999999"                  => 999_999
  "007"                     => 7
  ""                        => 3
  "0"                       => 3
  "-7"                      => 3
  "1000000"                 => 3
  "99999999999999999999999" => 3
  "2.5"                     => 3
  "7 bears"                 => 3
  "bear"                    => 3
}

test "each ice's number opens that ice" (seed: Seed) { expect named("{seed}") == seed }
