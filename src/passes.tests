import server/scenarios { checkpoint, count_writes_containing }
import ./main { play_at_sea }
import ./people
import ./sailing { pass_works, voyage_at_sea }

with scenarios

test "a code is never saved or logged" {
  play_at_sea(() => {
    (voyage, since) = (voyage_at_sea(), checkpoint())
    code = voyage.pass_for("Ann").code
    expect pass_works(code) and not pass_works(code)
    expect count_writes_containing(pass_codes.hash(code)) > 0
    for text in [copy code, code.replace("-", "")] {
      expect count_writes_containing(text) == 0 and since.places_reached(text).is_empty()
    }
  })
}

test "a pass is refused, with the reason, for someone who is disabled, an officer or ashore" {
  play_at_sea(() => {
    voyage = voyage_at_sea()
    voyage.officer.send(Server.people.set_disabled(voyage.id_of("Ann"), true))
    voyage.move("Bo", none)
    voyage.promote_as_of_old("Cy", each(:officer, :admin))
    expect voyage.pass_for("Ann") fails e
      and e.message.starts_with("Their account has been disabled")
    expect voyage.pass_for("Bo") fails e and e.message == "That trainee isn't aboard this voyage."
    expect voyage.pass_for("Cy") fails e and e.message.starts_with("They're an officer now")
  })
}
