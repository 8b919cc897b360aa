test "a line can be typed, or pasted from a spreadsheet or an email" {
  line = each(
    "Zoë O'Neil, zoe@example.com",
    "Zoë O'Neil\tzoe@example.com\r\n",
    "\"Zoë O'Neil\" <zoe@example.com>;",
    "\n  zoe@example.com  Zoë O'Neil\n\n",
  )

  expect read(line) == [Newcomer { name: "Zoë O'Neil", address: "zoe@example.com" }]
}

test "a line that isn't one name and one address is quoted" {
  line = each("Bo", "bo@example.com", "Bo bo@", "Bo bo@example.com Cy cy@example.com")
  expect read("Ann ann@example.com\n{line}") fails e
    and e.message == "“{line}” needs one name and one email address."
}

expect read(" \n") fails e and e.message == "Enter a name and an email address."
expect read("Ann ann@example.com\n".repeat(100)).size == 100
expect read("Ann ann@example.com\n".repeat(101)) fails e and e.message.contains("up to 100")

// What a spreadsheet's cell may hold beside the address, and the name that it would make.
table Cell  | typed: Str              | words: Str {
  empty     | ""                      | ""
  spaces    | " \u{a0}\u{3000}"       | ""
  no_words  | "\"\""                  | ""
  full_name | " Zoë O'Neill "         | "Zoë O'Neill"
  quoted    | "\"Lee,\tJo; Jr\""      | "Lee Jo Jr"
  nickname  | "\"Al \"\"Red\"\", R\"" | "Al Red R"
  phone     | "07700 900123"          | "07700 900123"
}

table AddressCell | typed: Str                   | words: Str {
  bare            | "zoe@example.com"            | ""
  quoted          | "\"zoe@example.com\""        | ""
  bracketed       | " <zoe@example.com>"         | ""
  after_a_name    | "Kit Marr <zoe@example.com>" | "Kit Marr"
  before_a_name   | "zoe@example.com Kit"        | "Kit"
}

table Divider | typed: Str {
  tab         | "\t"
  comma       | ","
  semicolon   | ";"
}

type Position = Int where 0 <= it <= 3

test "a name is the words of one cell, and a row with more than that is refused" (
  cells: [Cell?; 3],
  address: AddressCell,
  position: Position,
  dividers: [Divider; 3],
) {
  var row = cells.filter_map(cell => cell.map(it => (it.typed, it.words)))
  row.insert(min(position, row.size), (address.typed, address.words))
  var line = Text(row[0].0)
  for i, (typed, _) in row[1..] { line.add("{dividers[i].typed}{typed}") }

  match row.filter(cell => cell.1 != "") {
    [] => expect read(line) fails e and e.message.ends_with("needs one name and one email address.")
    [(_, name)] =>
      expect read(line).map(it => "{it.name}: {it.address else ""}") == ["{name}: zoe@example.com"]
    else => expect read(line) fails e and e.message.contains("has too many columns.")
  }
}

test "with no addresses too, a name is the words of one cell" (
  cells: [Cell?; 3],
  divider: Divider,
) {
  row = cells.filter_map(cell => cell)
  line = row.map(cell => "{cell.typed}{divider.typed}").join("")
  match row.filter(cell => cell.words != "") {
    [] => expect read(line, names_only: true) fails e and e.message.contains(" a name")
    [cell] => expect read(line, names_only: true) is [only]
      and only.name == cell.words
      and only.address is none
    else => expect read(line, names_only: true) fails e and e.message.contains("too many columns.")
  }
}

expect read("Ann\n".repeat(100), names_only: true).size == 100
expect read("Ann\n".repeat(101), names_only: true) fails e and e.message.contains("up to 100")
expect read("é".repeat(100), names_only: true).size == 1
expect read("é".repeat(101), names_only: true) fails e and e.message.contains("100 characters")

test "a quote that's never closed doesn't hide the columns after it" {
  line =
    each("Al \"Red Roe\t07700 900123\tal@example.com", "\"Roe, Al\" 6'2\", 07700, al@example.com")
  expect read(line) fails e and e.message.contains("has too many columns.")
}
