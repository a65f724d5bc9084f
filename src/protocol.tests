test "steps can share a line, in long words or short" {
  expect parse("Fetch start B4 down 2 e o under wrap up") == :steps([
    :fetch(:green),
    :start(Square { row: 1, column: 3 }),
    :thread(:down, none),
    :thread(:down, none),
    :thread(:right, :over),
    :thread(none, :under),
    :wrap(:up),
  ])
}

test "a line with a mistake anywhere is refused whole" {
  line =
    each("fetch start", "start z9", "down 0", "down 37", "back 99999999999999999999", "s -1", "say")
  expect parse(line) fails BadLine { .. }
}

test "no line makes the parser panic" (line: Text) {
  _ = parse(line) catch _ { return }
}
