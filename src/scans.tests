const eleven = " 5000 5001 5002 5003 5004 5005 5006 5007 5008 5009 5010"

test "a scan is a name and its radii, with any blanks between" {
  scan = parse("\tpoé-1  1\t65535 0042 999 1000 9999 10000 7 8 9 10 11 ")
  expect (scan.name, scan.level) == ("poé-1", 0)
  expect scan.radii == [1, 65535, 42, 999, 1000, 9999, 10000, 7, 8, 9, 10, 11]
}

test "a bad radius is refused by its position" {
  word = each("0", "0000", "65536", "-500", "+500", "5.00", "50:0", "50/0", "5000x", "9".repeat(30))
  expect parse("a 5000 {word}{eleven}") fails :bad_radius(2)
}

test "a bad name or count is refused" {
  expect parse("a{eleven}") fails :bad_count(11)
  expect parse("a") fails :bad_count(0)
  expect parse("a\u{1b}[2J 5000{eleven}") fails :bad_name
  expect parse(concat([[0xff], " 5000{eleven}"])) fails :bad_name
}

test "blank lines and comments are ignored" {
  expect is_ignored(each("", " \t", "# lot 7", " #"))
  expect not is_ignored("a#1 5000")
}

test "parsing undoes formatting" (radii: [Radius; 12]) {
  line = format("a", radii)
  expect parse(line[..line.size - 1]).radii == radii[..]
}

test "the quick reader agrees with the plain one, whichever byte is changed" {
  for position in 0..5 {
    for byte in 0..256 {
      var text = copy "9071 123".bytes
      text[position] = u8(byte)
      expected = if text[4] == ' ' { parse_radius(text[..4]) } else { none }
      expect four_digit_radius(text.load_le64(0)) == expected
    }
  }
}
