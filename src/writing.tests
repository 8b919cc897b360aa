import calls { ExportCall }
import server/scenarios
import ./main { play }
import ./sailing { Sailing, empty_voyage, set_sail }

with scenarios

fn first_note(voyage: Sailing, about_id: Str) -> ExportCall<NoteText?> {
  Server.writing.send(voyage.id, about_id, Edit.of(none, "Thank you."))
}

test "a trainee writes a note, changes it and withdraws it" {
  play(() => {
    voyage = set_sail()
    voyage.write("Ann", "Bo")
    voyage.write("Ann", "Bo", "You made the best cocoa.")
    expect voyage.note("Ann", "Bo").text == "You made the best cocoa."
    expect voyage.note("Ann", "Bo").status == :waiting
    expect voyage.note("Cy", "Bo").text is none and voyage.note("Bo", "Ann").text is none
    voyage.withdraw("Ann", "Bo")
    expect voyage.note("Ann", "Bo").status is none
  })
}

test "a note can only be about a shipmate who is aboard" {
  play(() => {
    var voyage = set_sail(), other = empty_voyage("Another voyage")
    other.board("Fore Watch", ["Flo"])
    voyage.move("Ed", none)
    ann = voyage.trainee("Ann")
    expect ann.send(first_note(voyage, voyage.id_of("Ann"))) fails e
      and e.message.starts_with("You can't write about yourself.")
    for id in [voyage.id_of("Ed"), other.id_of("Flo")] {
      expect ann.send(first_note(voyage, id)) fails e
        and e.message == "That trainee isn't aboard this voyage."
    }
  })
}

test "nobody writes but the trainees who are aboard" {
  play(() => {
    var voyage = set_sail(), other = empty_voyage("Another voyage")
    other.board("Fore Watch", ["Flo"])
    voyage.move("Ed", none)
    for outsider in [other.trainee("Flo"), voyage.trainee("Ed"), copy voyage.officer] {
      expect outsider.send(first_note(voyage, voyage.id_of("Ann"))) fails e and e.kind is :not_found
    }
  })
}

test "a device that's behind can't replace or withdraw a note" {
  play(() => {
    voyage = set_sail()
    (ann, bo_id) = (voyage.trainee("Ann"), voyage.id_of("Bo"))
    voyage.write("Ann", "Bo")
    expect ann.send(first_note(voyage, bo_id)) fails e and e.code == "changed_elsewhere"
    expect ann.send(Server.writing.withdraw(voyage.id, bo_id, Seen.of("An older note"))) fails e
      and e.code == "changed_elsewhere"
  })
}
