import server/scenarios
import ./main { play }
import ./sailing { Sailing, empty_voyage }
import ./writing

with scenarios

// Ann, Bo, Cy and Di are in Fore Watch, and Ed and Flo are in Main Watch. Nobody has written about
// Di or Flo, and every other note has been written and approved.
fn two_pages_to_go() -> Sailing {
  var voyage = empty_voyage()
  everyone = ["Ann", "Bo", "Cy", "Di", "Ed", "Flo"]
  voyage.board("Fore Watch", everyone[..4])
  voyage.board("Main Watch", everyone[4..])
  for about in ["Ann", "Bo", "Cy", "Ed"] { voyage.fill(about, everyone.filter(it => it != about)) }
  voyage
}

fn desk_of(voyage: Sailing, name: Str) -> writing.Desk {
  voyage.trainee(name).send(Server.writing.desk(voyage.id))
}

test "a trainee's desk stays the same while their own page is filled" {
  play(() => {
    voyage = two_pages_to_go()
    before = desk_of(voyage, "Di")
    expect before.pages_left == 1 and desk_of(voyage, "Ann").pages_left == 2
    for writer in ["Ann", "Bo", "Ed"] {
      voyage.write(writer, "Di")
      expect desk_of(voyage, "Di") == before
    }

    expect desk_of(voyage, "Ann").pages_left == 1
    voyage.send_back("Ed", "Di")
    expect desk_of(voyage, "Di") == before
  })
}

test "a note from someone who has been taken off doesn't count until they're put back" {
  play(() => {
    voyage = two_pages_to_go()
    for writer in ["Ann", "Bo", "Ed"] { voyage.write(writer, "Di") }
    voyage.move("Bo", none)
    expect desk_of(voyage, "Ann").pages_left == 2
    voyage.move("Bo", "Fore Watch")
    expect desk_of(voyage, "Ann").pages_left == 1
  })
}
