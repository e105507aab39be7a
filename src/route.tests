// Makes a route from checkpoints such as "a b" and stretches such as "a>b".
fn route_of(names: Str, stretches: Str) -> Route {
  named = stretches.words().map(word => {
    (from, to) = word.cut('>')
    NamedStretch { from, to: to else panic("a stretch needs a >"), meters: 1000 }
  })

  Route(names.words().map(word => Name.of(word) else panic("not a name")), named)
}

test "a route may fork and join again" {
  route = route_of("a b c d", "a>b a>c b>d c>d")
  expect route.finish() == 3 and route.find("c") == 2 and route.find("e") is none
  expect route.find_stretch(1, 3) == 2 and route.find_stretch(1, 2) is none
}

test "stretches may be given in any order" {
  expect route_of("a b c", "b>c a>b") == route_of("a b c", "a>b b>c")
}

expect route_of("a", "") fails :wrong_size
expect route_of("a b", "a>b ".repeat(101)) fails :wrong_size
expect route_of("a b a", "a>b") fails :repeated_name
expect route_of("a b", "a>c") fails :unknown_checkpoint
expect route_of("a b", "a>b b>a") fails :backward_stretch
expect route_of("a b", "a>b b>b") fails :backward_stretch
expect route_of("a b", "a>b a>b") fails :repeated_stretch
expect route_of("a b c", "a>c b>c") fails :no_way_in
expect route_of("a b c", "a>b a>c") fails :no_way_on
