test "a link keeps the page's own address, but not its query or fragment" {
  page = each("https://example.com/", "http://example.com:8080/games/troll%20tolls/index.html")
  rest = each("", "?", "#", "?from=chat", "#top", "?bridge=3&goat=great#top", "#top?bridge=3")
  expect write("{page}{rest}", 99_999, :middle) == "{page}?bridge=99999&goat=middle"
}

test parse {
  "/?bridge=1&goat=little"                   => :to(1, :little)
  "/?goat=middle&from=chat&bridge=99999#top" => :to(99_999, :middle)
  "/?bridge=%31%30&goat=gr%65at"             => :to(10, :great)
  "/?bridge=009"                             => :to(9, none)
  "/?bridge=9&goat=troll"                    => :to(9, none)
  "/?bridge=9#&goat=great"                   => :to(9, none)
  "/?bridge=9&bridge=10&goat=great&goat=little" => :to(9, :great)
  "/?bridge"                                 => :nowhere
  "/?bridge=0"                               => :nowhere
  "/?bridge=-9"                              => :nowhere
  "/?bridge=%2B9"                            => :nowhere
  "/?bridge=1e3"                             => :nowhere
  "/?bridge=100000&goat=great"               => :nowhere
  "/?bridge=18446744073709551625"            => :nowhere
  "/?bridge=%ff%"                            => :nowhere
  "/"                                        => none
  "/?goat=little"                            => none
  "/?drawbridge=9&from=bridge%3D9"           => none
  "/#top?bridge=9"                           => none
}
