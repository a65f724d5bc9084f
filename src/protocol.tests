test "steps can share a line, in long words or short" {
  expect parse("Fetch start B4 down 2 e o under wrap up") == :steps([
    :fetch(:green),
    :start(Square { row: 1, column: 3 }),
    :thread(:down, none),
    :thread(:down, none),
    :thread(:right, :over),
    :thread(none, :under),
    :wrap(:up),
  ])
}

test "`renew` names a strand as `tug` does, and takes just one word" {
  expect parse("fetch renew 1 fetch straw RENEW E3 e 3") == :steps([
    :fetch(:green),
    :renew(:numbered(1)),
    :fetch(:straw),
    :renew(:on_top_at(Square { row: 4, column: 2 })),
    :thread(:right, none),
    :thread(:right, none),
    :thread(:right, none),
  ])

  line = each("fetch renew", "renew fetch", "renew z9", "renew e 3", "renew 99999999999999999999")
  expect parse(line) fails BadLine {
    reason: "Name one strand, by its number or by a square that it's on top of.",
  }
}

test "a line with a mistake anywhere is refused whole" {
  line =
    each("fetch start", "start z9", "down 0", "down 37", "back 99999999999999999999", "s -1", "say")
  expect parse(line) fails BadLine { .. }
}

test "no line makes the parser panic" (line: Text) {
  _ = parse(line) catch _ { return }
}
