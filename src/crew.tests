import test_tabs { css }
import server/scenarios { anonymous, checkpoint, move_clock, wait }
import ./account { mailed_code }
import ./main { play }
import ./people { invited }
import ./sailing { empty_voyage, open_voyage_of_four, voyage_with_just_enough_notes, set_sail }
import ./voyages
import ./reset

with scenarios

test "a trainee sees a voyage only while they're aboard" {
  play(() => {
    (voyage, _) = (set_sail(), empty_voyage("Another voyage"))
    ann = voyage.trainee("Ann")
    expect ann.send(Server.voyages.list()).map(it => it.details.title) == ["Biscay Crossing"]
    voyage.move("Ann", none)
    expect ann.send(Server.voyages.list()).is_empty()
    voyage.move("Ann", "Main Watch")
    expect ann.send(Server.voyages.list()).size == 1
  })
}

test "someone who has sailed before keeps their account, and gets no invitation" {
  play(() => {
    (first, second, since) = (set_sail(), empty_voyage("Second voyage"), checkpoint())
    agreed = "ann@example.com is Ann's account, but you've entered Annie."
    second.add("Main Watch", "Annie ANN@example.com", agreed: agreed)
    wait(1m)
    expect since.outgoing_calls("MAIL").is_empty()
    expect second.id_of("Annie") == first.id_of("Ann")
  })
}

test "a list with one bad line adds and invites nobody" {
  (line, refusal) = each(
    ("Annie ann@example.com", "ann@example.com is already aboard, as Ann."),
    ("Florence flo@example.com", "flo@example.com is already aboard, as Flo."),
    ("ANN other@example.com", "Someone called Ann is already aboard. Add a surname or a nickname."),
    ("Skipper admin@example.com", "admin@example.com is an officer, and can't be a trainee too."),
  )

  play(() => {
    (voyage, since) = (set_sail(), checkpoint())
    expect voyage.add("Main Watch", "Flo flo@example.com\n{line}") fails e and e.message == refusal
    wait(1m)
    expect voyage.crew().trainees.size == 5 and since.outgoing_calls("MAIL").is_empty()
  })
}

test "a line whose name would come from two columns is quoted, and nobody is added" {
  line = each(
    "Zoë O'Neill\t07700 900123\tzoe@example.com",
    "Al Roe, al@example.com, Fore",
    "Zoë\tO'Neill\tzoe@example.com",
  )

  play(() => {
    voyage = empty_voyage()
    expect voyage.add("Main Watch", "Flo, flo@example.com\n{line}") fails e
      and e.message
        == "“{line}” has too many columns. Paste just one name column and one address column."
    expect voyage.crew().trainees.is_empty()
  })
}

test "an empty column, or a comma inside quotes, doesn't divide a name" {
  play(() => {
    voyage = empty_voyage()
    voyage.add(
      "Main Watch",
      "Zoë O'Neill\t\tzoe@example.com\t\n\"Lee, Jo\" <jo@example.com>;\nkit@example.com Kit Marr",
    )
    expect voyage.crew().trainees.map(it => "{it.berth.name}: {it.email}")
      == ["Kit Marr: kit@example.com", "Lee Jo: jo@example.com", "Zoë O'Neill: zoe@example.com"]
  })
}

test "an account that's disabled can't be brought aboard" {
  play(() => {
    (voyage, (_, flo_id)) = (empty_voyage(), invited("flo"))
    voyage.officer.send(Server.people.set_disabled(flo_id, true))
    expect voyage.add("Main Watch", "Flo flo@example.com") fails e
      and e.message == "flo@example.com has been disabled. Enable it under People first."
  })
}

test "a disabled account is refused before someone who is aboard, and a question comes last" {
  play(() => {
    first = open_voyage_of_four()
    first.set_disabled("Di", true)
    second = first.sail_again("Second voyage", ["Bo"])
    lines = ["Mia ann@example.com", "Bo bo@example.com", "Di di@example.com"]
    expect second.add("Fore Watch", lines.join("\n")) fails e
      and e.message == "di@example.com has been disabled. Enable it under People first."
    expect second.add("Fore Watch", lines[..2].join("\n")) fails e
      and e.message == "bo@example.com is already aboard, as Bo."
    expect second.add("Fore Watch", lines[0]) fails e
      and e.code == "other_name"
      and e.message == "ann@example.com is Ann's account, but you've entered Mia."
  })
}

test "an officer whose screen is behind can't undo another's move" {
  play(() => {
    (voyage, (mate, _)) = (set_sail(), invited("mate", :officer))
    ann = voyage.member("Ann")
    voyage.move("Ann", "Main Watch")
    renaming = Edit.of(ann.berth, Berth { ..ann.berth, name: "Annie" })
    expect mate.send(Server.crew.update(voyage.id, ann.id, renaming)) fails e
      and e.code == "changed_elsewhere"
  })
}

test "a watch has a name of its own, and is only removed when it's empty" {
  play(() => {
    voyage = set_sail()
    (officer, main_id) = (copy voyage.officer, voyage.watch_id("Main Watch"))
    expect officer.send(Server.watches.add(voyage.id, " fore watch")) fails e
      and e.message == "There's already a watch called Fore Watch."
    expect officer.send(Server.watches.remove(voyage.id, main_id)) fails e
      and e.message.starts_with("Main Watch still has trainees in it.")

    for name in ["Di", "Ed"] { voyage.move(name, "Mizzen Watch") }
    officer.send(Server.watches.remove(voyage.id, main_id))
    expect officer.send(Server.crew.add(voyage.id, main_id, "Flo flo@example.com")) fails e
      and e.message == "That watch has been removed."
  })
}

test "a second space doesn't make a name different" {
  play(() => {
    voyage = empty_voyage()
    voyage.add("Fore Watch", "Ann Lee ann@example.com\nAnnie Lee annie@example.com")
    expect voyage.rename("Annie Lee", "Ann  Lee") fails e
      and e.message == "Someone called Ann Lee is already aboard. Add a surname or a nickname."
  })
}

// What comes along when a name is typed in haste, or copied from a document or a phone's contacts.
table Space | typed: Str {
  plain     | " "
  no_break  | "\u{a0}"
  narrow    | "\u{202f}"
  tab       | "\t"
}

table Unseen     | typed: Str {
  nothing        | ""
  zero_width     | "\u{200b}"
  soft_hyphen    | "\u{ad}"
  direction_mark | "\u{200e}"
}

test "no way of naming a trainee or a watch takes a name that reads as another's does" (
  space: Space,
  more_spaces: [Space?; 2],
  unseen: [Unseen; 2],
) {
  gap: Text = "{space.typed}{more_spaces[0]?.typed else ""}{unseen[0].typed}"
  twin = state.Title.of("Main{gap}wa{unseen[1].typed}tch{more_spaces[1]?.typed else ""}")
    else panic("that's a fair name")

  play(() => {
    voyage = empty_voyage()
    voyage.add("Fore Watch", "Main Watch ann@example.com\nMainwatch bo@example.com")
    officer = copy voyage.officer
    taken = "Someone called Main Watch is already aboard. Add a surname or a nickname."
    expect voyage.add("Fore Watch", "\"{twin}\", cy@example.com") fails e and e.message == taken
    expect voyage.rename("Mainwatch", twin) fails e and e.message == taken

    (fore_id, in_use) =
      (voyage.watch_id("Fore Watch"), "There's already a watch called Main Watch.")
    expect officer.send(Server.watches.add(voyage.id, twin)) fails e and e.message == in_use
    expect officer.send(
      Server.watches.rename(voyage.id, fore_id, Edit.of("Fore Watch", twin))
    ) fails e and e.message == in_use
  })
}

test "a trainee who is promoted isn't an officer of their own voyage, even once they're off it" {
  play(() => {
    (voyage, next) = (set_sail(), empty_voyage("Next voyage"))
    voyage.promote_as_of_old("Ann")
    if each(true, false) { voyage.move("Ann", none) }
    ann = voyage.trainee("Ann")
    expect ann.send(Server.crew.list(voyage.id)) fails e and e.kind is :forbidden
    expect ann.send(Server.crew.list(next.id)).trainees.is_empty()
  })
}

// ## Through the page

fn names_in(watch: Str) -> Text { css("[aria-label='{watch}'] .name") }

test "an officer pastes in a watch, and invites one of them again" with test_tabs {
  play(() => {
    voyage = empty_voyage()
    tab = voyage.crew_screen()
    tab.click("Add trainees to Main Watch")
    tab.type("Names and email addresses", "Zoë, zoe@example.com\nAnn")
    tab.click("Add them")
    expect tab.is_visible("“Ann” needs one name and one email address.")
    tab.type("Names and email addresses", "Zoë, zoe@example.com\nAnn, ann@example.com")
    tab.click("Add them")
    expect tab.texts(names_in("Main Watch")) == ["Ann", "Zoë"]
    expect tab.texts(css(".watch .badge")) == ["0 trainees", "2 trainees", "0 trainees"]
    expect tab.count(css("small", text: "Hasn't signed in yet")) == 2

    move_clock(200h)  // An invitation lasts a week.
    since = checkpoint()
    tab.click("Options for Ann")
    tab.click("Invite again")
    anonymous().send(Server.reset.set_password(mailed_code("ann", since), "a-password"))
    expect voyage.officer.send(Server.crew.invite_again(voyage.id, voyage.id_of("Ann"))) fails e
      and e.message == "They've already accepted their invitation."
  })
}

test "an officer moves a trainee, renames them, takes them off and puts them back" with test_tabs {
  play(() => {
    voyage = set_sail()
    tab = voyage.crew_screen()
    for step in ["Options for Bo", "Move to Main Watch", "Options for Bo", "Correct their name"] {
      tab.click(step)
    }

    tab.type("What their shipmates call them", "Robert")
    tab.click("Save")
    expect tab.texts(names_in("Fore Watch")) == ["Ann", "Cy"]
    expect tab.texts(names_in("Main Watch")) == ["Di", "Ed", "Robert"]

    for step in ["Options for Di", "Take off the voyage", "Take them off"] { tab.click(step) }
    expect tab.texts(css(".ashore .name")) == ["Di"]
    for step in ["Options for Di", "Put back in Mizzen Watch"] { tab.click(step) }
    expect tab.texts(names_in("Mizzen Watch")) == ["Di"] and tab.count(css(".ashore")) == 0
  })
}

test "an officer adds, renames and removes watches" with test_tabs {
  play(() => {
    voyage = empty_voyage()
    tab = voyage.crew_screen()
    tab.click("Add a watch")
    tab.type("Name", "Galley")
    for step in ["Add it", "Options for Fore Watch", "Rename the watch"] { tab.click(step) }
    tab.type("Name", "Port Watch")
    for step in ["Save", "Options for Mizzen Watch", "Remove the watch"] { tab.click(step) }
    expect tab.texts(css(".watch h2")) == ["Port Watch", "Main Watch", "Galley"]
  })
}

test "once the book is open, an officer can correct a name, but not change the crew"
    with test_tabs {
  play(() => {
    voyage = voyage_with_just_enough_notes()
    voyage.open_book()
    tab = voyage.crew_screen()
    expect not tab.is_visible("Add a watch") and not tab.is_visible("Add trainees to Fore Watch")
    tab.click("Options for Bo")
    expect tab.texts(css("[role=menuitem]"))
      == ["Correct their name", "Make a boarding pass", "See their passes"]
    tab.click("Correct their name")
    tab.type("What their shipmates call them", "Beau")
    tab.click("Save")
    expect tab.texts(names_in("Fore Watch")) == ["Ann", "Beau", "Cy"]
  })
}
