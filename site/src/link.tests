test "a link keeps the page's own address, but not its query or fragment" {
  page = each("https://example.com/", "http://example.com:8080/games/troll%20tolls/index.html")
  rest = each("", "?", "#", "?from=chat", "#top", "?bridge=3&goat=great#top", "#top?bridge=3")
  expect write("{page}{rest}", 99_999, :middle) == "{page}?bridge=99999&goat=middle"
}
