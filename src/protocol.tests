test "a piece is read to the hundredth of a degree" {
  expect parse("REGISTER 0 450 359.99 -90 0/0 90/120.5") == :register(Piece {
    interval: Interval { start: 0, end: 450 },
    trend: 359.99,
    plunge: -90,
    structures: [Structure { alpha: 0, beta: 0 }, Structure { alpha: 90, beta: 120.50 }],
  })
}

test "an interval has to end deeper than it starts" {
  expect parse("REGISTER 100 {each(100, 99, 0)} 0 60") fails :interval
}

test "a piece's numbers have to be in range" {
  expect parse("REGISTER {each("-1 5", "0 -1")} 0 60") fails :range
  expect parse("REGISTER 0 5 {each("-0.01", "360")} 60") fails :range
  expect parse("REGISTER 0 5 0 {each("-90.01", "90.01")}") fails :range
  expect parse("REGISTER 0 5 0 60 {each("-0.01/0", "90.01/0", "0/-0.01", "0/360")}") fails :range
}

test "a malformed piece is refused" {
  arguments = each("", "0 5 0", "0 5.5 0 60", "0 5 0.001 60", "0 5 0 60 45", "0 5 0 60 1/2/3")
  expect parse("REGISTER {arguments}") fails :syntax
}

test "a piece has at most 100 structures" {
  expect parse("REGISTER 0 5 0 60{" 1/2".repeat(100)}") is :register(_)
  expect parse("REGISTER 0 5 0 60{" 1/2".repeat(101)}") fails :count
}

test "a logger gives a name, and perhaps a number of seconds to wait" {
  expect parse("TAKE ann.b_2-c") == :take_next("ann.b_2-c", forever)
  expect parse("TAKE ann 5") == :take_next("ann", 5s)
  expect parse("TAKE ann -1") fails :range
  expect parse("TAKE {each("", "a/b", "ann soon", "ann 5 5")}") fails :syntax
  expect parse("TAKE {"a".repeat(65)}") fails :syntax
}

test "a strike is brought into range, and a dip has to be in range already" {
  expect parse("ACK 7 360/0 -0.01/90")
    == :acknowledge(7, [Orientation { strike: 0, dip: 0 }, Orientation { strike: 359.99, dip: 90 }])
  expect parse("ACK 7 10/{each("-0.01", "90.01")}") fails :range
}

test "a piece is named by a number from 1" {
  command = each("ACK", "SHOW", "RESULTS", "REINSTATE")
  expect parse("{command} 0") fails :range
  expect parse("{command} {each("", "one", "1 2")}") fails :syntax
}

test "WITHDRAW and RELOG take a piece and a name" {
  expect parse("WITHDRAW 2 cy") == :withdraw(2, "cy") and parse("RELOG 2 cy") == :relog(2, "cy")
  command = each("WITHDRAW", "RELOG")
  expect parse("{command} 0 cy") fails :range
  expect parse("{command} {each("", "2", "cy 2", "2 c/y", "2 cy 5")}") fails :syntax
}

test "CORRECT takes a piece, a name and the values of a REGISTER" {
  :register(piece) = parse("REGISTER 0 5 90 60 1/2") else panic("that's a registration")
  expect parse("CORRECT 2 cy 0 5 90 60 1/2") == :correct(2, "cy", piece)
  expect parse(
    "CORRECT {each("", "2", "0 cy 0 5 90", "2 0 5 90 60", "2 c/y 0 5 90 60")}"
  ) fails :syntax
  expect parse("CORRECT {each("0 cy 0 5 90 60", "2 cy 0 5 360 60")}") fails :range
  expect parse("CORRECT 2 cy 0 5 90 60{" 1/2".repeat(101)}") fails :count
}

test "LIST's depths are checked as those of REGISTER are" {
  expect parse("LIST 0 5") == :list(Interval { start: 0, end: 5 })
  expect parse("LIST 5 {each(5, 4)}") fails :interval
  expect parse("LIST {each("-1 5", "0 -1")}") fails :range
  expect parse("LIST {each("", "5", "0 5.5", "0 5 9")}") fails :syntax
}

test "STATUS takes no arguments" {
  expect parse("STATUS") == :status
  expect parse("STATUS 1") fails :syntax
}

test "only spaces, tabs and carriage returns make a blank line" {
  expect is_blank(each("", " ", "\t", "\r", "\r \t\r "))

  // The others are a null, a vertical tab, a form feed and a no-break space.
  expect not is_blank(" {each("x", "\u{0}", "\u{b}", "\u{c}", "\u{a0}")} ")
}

test "no line makes the parser panic" (line: List<u8>) {
  _ = parse(line) catch _ { return }
}
