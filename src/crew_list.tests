test "a line can be typed, or pasted from a spreadsheet or an email" {
  line = each(
    "Zoë O'Neil, zoe@example.com",
    "Zoë\tO'Neil\tzoe@example.com\r\n",
    "\"Zoë O'Neil\" <zoe@example.com>;",
    "\n  zoe@example.com  Zoë O'Neil\n\n",
  )

  expect read(line) == [Newcomer { name: "Zoë O'Neil", address: "zoe@example.com" }]
}

test "a line that isn't one name and one address is quoted" {
  line = each("Bo", "bo@example.com", "Bo bo@", "Bo bo@example.com Cy cy@example.com")
  expect read("Ann ann@example.com\n{line}") fails e
    and e.message == "“{line}” needs one name and one email address."
}

expect read(" \n") fails e and e.message == "Enter a name and an email address."
expect read("Ann ann@example.com\n".repeat(100)).size == 100
expect read("Ann ann@example.com\n".repeat(101)) fails e and e.message.contains("up to 100")
