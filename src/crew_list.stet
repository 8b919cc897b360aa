// Reads the list of trainees that an officer types, or pastes from a spreadsheet or an email.
import calls
import email { Email }
import unicode
import ./state { UserName }

pub data Newcomer { name: UserName, address: Text? }

// Each line may send an invitation, so this keeps a wrong paste from mailing a whole address book.
const most_at_once = 100

// Each line has a name and an email address, in either order, or with `names_only` just a name.
pub fn read(list: Str, names_only: Bool = false) -> List<Newcomer> {
  lines = list.lines().filter(line => not unicode.trim(line).is_empty())
  if lines.is_empty() {
    fail refusal(if names_only { "Enter a name." } else { "Enter a name and an email address." })
  }

  if lines.size > most_at_once { fail refusal("Add up to {most_at_once} trainees at a time.") }

  if names_only { lines.map(read_name) } else { lines.map(read_line) }
}

pub fn refusal(message: Str) -> calls.CallError { calls.invalid(message, field: "list") }

fn quote(line: Str) -> Text { "“{line.first_bytes(80)}”" }

fn read_name(line: Str) -> Newcomer {
  if line.has('@') {
    fail refusal("{quote(line)} has an @. Enter just a name, or untick the box to give an address.")
  }

  unclear = refusal("{quote(line)} needs a name of up to 100 characters.")
  names = columns_of(line).map(column => words_of(column).join(" "))
  match names.filter(name => not unicode.trim(name).is_empty()) {
    [] => fail unclear
    [name] => Newcomer { name: UserName.of(name) else fail unclear, address: none }
    else => fail refusal("{quote(line)} has too many columns. Paste just one name column.")
  }
}

fn read_line(line: Str) -> Newcomer {
  quoted = quote(line)
  unclear = refusal("{quoted} needs one name and one email address.")
  columns = columns_of(line).map(words_of)
  [address] = columns.flat_map(words => words.filter(word => word.has('@'))) else fail unclear
  if Email.read(address) is none { fail unclear }

  // Shipmates see the name, and a further column could be anything, such as a phone number.
  names = columns.map(words => words.filter(word => word != address).join(" "))
  match names.filter(name => not unicode.trim(name).is_empty()) {
    [] => fail unclear
    [name] => Newcomer { name: UserName.of(name) else fail unclear, address }
    else => fail refusal(
      "{quoted} has too many columns. Paste just one name column and one address column."
    )
  }
}

// Tabs, commas and semicolons divide a line, except between a pair of double quotes.
fn columns_of(line: Str) -> List<Text> {
  pieces = line.replace(",", "\t").replace(";", "\t").split('"').list()
  var unquoted = ""
  for i, piece in pieces {
    is_quoted = i % 2 == 1 and i < pieces.size - 1
    unquoted.add(" {if is_quoted { piece.replace("\t", " ") } else { piece }}")
  }

  unquoted.split('\t').list().map(column => Text(column))
}

fn words_of(column: Str) -> List<Text> {
  var plain = Text(column)
  for separator in ["<", ">", "\u{a0}"] { plain = plain.replace(separator, " ") }
  plain.split(' ').list().filter(word => word != "").map(word => Text(word))
}
