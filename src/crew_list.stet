// Reads the list of trainees that an officer types, or pastes from a spreadsheet or an email.
import calls
import email { Email }
import unicode
import ./state { UserName }

pub data Newcomer { name: UserName, address: Text }

// Each line may send an invitation, so this keeps a wrong paste from mailing a whole address book.
const most_at_once = 100

// Each line has a name and an email address, in either order.
pub fn read(list: Str) -> List<Newcomer> {
  lines = list.lines().filter(line => not unicode.trim(line).is_empty())
  if lines.is_empty() { fail refusal("Enter a name and an email address.") }
  if lines.size > most_at_once { fail refusal("Add up to {most_at_once} trainees at a time.") }

  lines.map(line => {
    read_line(line)
      else fail refusal("“{line.first_bytes(80)}” needs one name and one email address.")
  })
}

pub fn refusal(message: Str) -> calls.CallError { calls.invalid(message, field: "list") }

fn read_line(line: Str) -> Newcomer? {
  var plain = Text(line)
  for separator in [",", ";", "<", ">", "\"", "\u{a0}"] { plain = plain.replace(separator, " ") }
  words =
    plain.split(' ').list().flat_map(part => part.split('\t').list()).filter(word => word != "")

  [address] = words.filter(word => word.has('@')) else return none
  _ = try Email.read(address)
  name = try UserName.of(words.filter(word => word != address).join(" "))
  Newcomer { name, address }
}
