import calls { Edit }
import server/access_test { Customer }
import server/scenarios { TestClient, anonymous }
import server/two_worlds
import ./account { signed_in }
import ./main { play }
import ./pages
import ./people { invited }
import ./review
import ./roles { Role }
import ./sailing {
  Sailing, board_with, empty_voyage, pass_works, voyage_with_just_enough_notes, set_sail,
}
import ./writing
import ./crew
import ./book
import ./passes
import ./pass_records

// The crew's passes go on working if the officer who made them leaves.
const using_a_pass = "/_calls/gangway/board"

// These fail if a user can see or change what's another's, or use what's only for officers. They
// find each export by themselves. Resetting a password and using a pass are open to anyone.
//
// Each leaves one route to the other. A page has nothing to show until the set-up has approved its
// notes, and a set-up that does that stops the test from trying an approval of its own.
test "each route keeps users apart while the book is being written" with scenarios {
  set_time_limit(5m)
  access_test.run(play, set_up_writers, [
    :shared("/_calls/reset/*"),
    :shared_input(using_a_pass, "code"),
    :outlives_removal(using_a_pass),
    :untested("/_calls/pages/mine"),
  ])
}

test "each route keeps users apart once the book is open" with scenarios {
  set_time_limit(5m)
  access_test.run(play, set_up_readers, [
    :shared("/_calls/reset/*"),
    :shared_input(using_a_pass, "code"),
    :outlives_removal(using_a_pass),
    :untested("/_calls/review/approve"),
  ])
}

// ## Secrets
// Each of these plays a scene twice, changing only a secret, and fails if any route then sends an
// outsider something different.

fn note_call(voyage: Sailing, about: Str, text: NoteText) -> calls.ExportCall<NoteText?> {
  Server.writing.send(voyage.id, voyage.id_of(about), Edit.of(none, text))
}

// With a whole crew's ids, a test can't try every combination of these arguments by itself.
fn ask_about(voyage: Sailing, asker: Str, about: Str) {
  (client, about_id) = (voyage.trainee(asker), voyage.id_of(about))
  _ = client.post_call(Server.writing.note(voyage.id, about_id))
  _ = client.post_call(Server.pages.one(voyage.id, about_id))
  _ = client.post_call(Server.pass_records.of_trainee(voyage.id, about_id))
  for tray in review.Tray.all { _ = client.post_call(Server.review.notes(voyage.id, tray)) }
}

fn ask_shortfall(voyage: Sailing, askers: [TestClient], writer: Str, about: Str) {
  asking = Server.review.shortfall(voyage.id, voyage.id_of(about), voyage.id_of(writer))
  for asker in askers { _ = asker.post_call(asking) }
}

// A test can't make up a code either. Whoever types one is treated as a visitor.
fn use_a_pass(voyage: Sailing) {
  voyage.add_names("Main Watch", "Gus")
  _ = board_with(voyage.pass_for("Gus").code)
}

// This needs an invitation that hasn't been accepted, which a test can't make up.
fn try_withdrawing(voyage: Sailing, asker: Str) {
  voyage.officer.send(Server.people.invite("Flo", "flo@example.com", :trainee))
  _ = voyage.trainee(asker).post_call(Server.people.withdraw(people.id_of(voyage.officer, "flo")))
}

test "before the book opens, Ann can't tell whether anyone has written about her" with scenarios {
  set_time_limit(5m)
  two_worlds.run(play, worlds => {
    voyage = set_sail()
    (bo, note) = (voyage.trainee("Bo"), note_call(voyage, "Ann", "You were brave."))
    _ = worlds.secretly(
      owner: bo,
      outsiders: [voyage.trainee("Ann"), anonymous()],
      () => bo.post_call(note),
    )
    ask_shortfall(voyage, [voyage.trainee("Ann"), anonymous()], "Bo", "Ann")
    use_a_pass(voyage)
  })
}

test "before the book opens, Ann can't tell whether her page is the one that's short"
    with scenarios {
  set_time_limit(5m)
  two_worlds.run(play, worlds => {
    voyage = set_sail()
    voyage.fill_all_but_anns()
    voyage.fill("Ann", ["Bo", "Cy"])
    voyage.write("Di", "Ann")
    approval = Server.review.approve(voyage.id, voyage.read("Di", "Ann"))
    _ = worlds.secretly(
      owner: voyage.officer,
      outsiders: [voyage.trainee("Ann"), anonymous()],
      () => voyage.officer.post_call(approval),
    )
    ask_about(voyage, "Ann", "Ann")
    ask_shortfall(voyage, [voyage.trainee("Ann"), anonymous()], "Di", "Ann")
    use_a_pass(voyage)
  })
}

test "once the book is open, Ann can't tell what's on Bo's page, even if she's promoted"
    with scenarios {
  set_time_limit(5m)
  two_worlds.run(play, worlds => {
    voyage = voyage_with_just_enough_notes()
    voyage.promote_as_of_old("Ann")
    ed = voyage.trainee("Ed")
    (first, second) =
      (note_call(voyage, "Bo", "You were brave."), note_call(voyage, "Bo", "You were funny."))
    _ = worlds.secretly_either(
      owner: ed,
      outsiders: [voyage.trainee("Ann"), voyage.trainee("Cy")],
      () => ed.post_call(first),
      () => ed.post_call(second),
    )
    voyage.approve("Ed", "Bo")
    voyage.open_book()
    for name in ["Cy", "Ann"] {
      try_withdrawing(voyage, name)
      ask_about(voyage, name, "Bo")
      ask_shortfall(voyage, [voyage.trainee(name)], "Ed", "Bo")
    }
  })
}

// privacy.stet doesn't cover the voyages where she's an officer, or her list of voyages.
test "being an officer of another voyage tells Ann nothing about notes on her own" with scenarios {
  set_time_limit(5m)
  is_taken_off = each(false, true)
  two_worlds.run(play, worlds => {
    var voyage = empty_voyage()
    voyage.board("Fore Watch", ["Ann", "Bo"])
    _ = empty_voyage("Next voyage")
    voyage.promote_as_of_old("Ann")
    (bo, note) = (voyage.trainee("Bo"), note_call(voyage, "Ann", "You were brave."))
    _ = worlds.secretly(
      owner: voyage.officer,
      outsiders: [voyage.trainee("Ann")],
      () => bo.post_call(note),
    )
    if is_taken_off { voyage.move("Ann", none) }
    try_withdrawing(voyage, "Ann")
    ask_about(voyage, "Ann", "Ann")
    ask_shortfall(voyage, [voyage.trainee("Ann")], "Bo", "Ann")
  })
}

test "only officers can tell what a trainee's email address is" with scenarios {
  set_time_limit(5m)
  two_worlds.run(play, worlds => {
    var voyage = empty_voyage()
    voyage.board("Fore Watch", ["Bo"])
    (admin, bo) = (copy voyage.officer, voyage.trainee("Bo"))
    _ = worlds.secretly_either(
      owner: admin,
      outsiders: [bo, anonymous()],
      () => admin.post_call(Server.people.invite("Flo", "flo@example.com", :trainee)),
      () => admin.post_call(Server.people.invite("Flo", "fay@example.com", :trainee)),
    )

    // The test can't make up a list of trainees. This one would tell which address has an account.
    adding = Server.crew.add(voyage.id, voyage.watch_id("Main Watch"), "Flo flo@example.com")
    for outsider in [bo, anonymous()] {
      _ = outsider.post_call(adding)
      _ = outsider.post_call(Server.book.open(voyage.id))
    }

    ask_shortfall(voyage, [bo, anonymous()], "Bo", "Bo")
    use_a_pass(voyage)
  })
}

test "Ann can't tell whether a shipmate has been made a pass" with scenarios {
  set_time_limit(5m)

  // Otherwise the test would hand her a code that only one of the worlds has made.
  two_worlds.run(play, except: ["POST /_calls/gangway/board"], worlds => {
    var voyage = empty_voyage()
    voyage.board("Fore Watch", ["Ann"])
    voyage.add_names("Fore Watch", "Bo")  // If he had a password, the test would let Ann try it.
    (outsiders, bo_id) = ([voyage.trainee("Ann"), anonymous()], voyage.id_of("Bo"))
    _ = worlds.secretly(
      owner: voyage.officer,
      outsiders: outsiders,
      () => voyage.officer.post_call(Server.passes.make_one(voyage.id, bo_id, true)),
    )
    for outsider in outsiders {
      _ = outsider.post_call(Server.pass_records.of_trainee(voyage.id, bo_id))
    }

    try_withdrawing(voyage, "Ann")
    ask_shortfall(voyage, outsiders, "Ann", "Bo")
  })
}

// The test would hand her Bo's own code, link or password, which a pass changes.
const ways_in: [Str] = [
  "POST /_calls/gangway/board",
  "POST /_calls/reset/set_password",
  "POST /_calls/account/sign_in",
]

test "being Bo's officer on another voyage tells his old shipmate nothing about his passes"
    with scenarios {
  set_time_limit(5m)
  (role, has_password) = (each(Role.officer, :admin), each(false, true))
  two_worlds.run(play, except: ways_in, worlds => {
    var first = empty_voyage()
    first.board("Fore Watch", ["Ann"])
    line = "Bo bo@example.com"
    if has_password { first.board("Fore Watch", ["Bo"]) } else { first.add("Fore Watch", line) }
    first.move("Ann", none)
    first.set_role("Ann", role)
    (second, third) = (empty_voyage("Second voyage"), empty_voyage("Third voyage"))
    second.add("Fore Watch", line)
    (ann, bo_id, watch_id) = (first.trainee("Ann"), first.id_of("Bo"), third.watch_id("Fore Watch"))
    _ = worlds.secretly(
      owner: first.officer,
      outsiders: [ann],
      () => first.officer.post_call(Server.passes.make_one(first.id, bo_id, true)),
    )

    // These need several inputs to agree. Those that might end the pass come last.
    _ = ann.post_call(Server.crew.list(second.id))
    _ = ann.post_call(Server.pass_records.of_trainee(second.id, bo_id))
    for choice in [false, true] {
      _ = ann.post_call(Server.passes.make_all(second.id, choice))
      _ = ann.post_call(Server.passes.make_one(second.id, bo_id, choice))
    }

    change = Edit.of(Text("bo@example.com"), Text("bo@example.org"))
    _ = ann.post_call(Server.crew.correct_address(second.id, bo_id, change))
    _ = ann.post_call(Server.people.withdraw(bo_id))
    _ = ann.post_call(Server.crew.invite_again(second.id, bo_id))
    _ = ann.post_call(Server.people.invite("Bo", "BO@example.com", :trainee))
    _ = ann.post_call(Server.crew.add(third.id, watch_id, line))
    try_withdrawing(first, "Ann")
  })
}

// ## The set-up

// What an officer may use comes after `except`, so that a route that's added later is refused too.
const only_for_admins = """
  /_calls/people/* except /_calls/people/list /_calls/people/invite /_calls/people/withdraw
  /_calls/people/set_disabled
  """

fn set_up_writers(name: Str) -> Customer { set_up_users(name, false) }

fn set_up_readers(name: Str) -> Customer { set_up_users(name, true) }

// This is called for each of two crews, on one server. It leaves something for every export to work
// on.
fn set_up_users(name: Str, opens_book: Bool) -> Customer {
  var voyage = empty_voyage("The {name} voyage")
  crew: List<Text> = [name, "b-{name}", "c-{name}", "d-{name}"]
  voyage.board("Fore Watch", crew[..2])
  voyage.board("Main Watch", crew[2..])
  _ = voyage.pass_for(name, may_end_password: true)
  expect pass_works(voyage.pass_for(name).code)
  voyage.clients[name] = signed_in(name)
  ((signed_out, old_id), admin) = (invited("old-{name}"), signed_in("admin"))
  expect signed_out.post("/_calls/sign_out", "").status() == 204
  ((clerk, _), (leaver, leaver_id)) =
    (invited("clerk-{name}", :officer), invited("left-{name}", :officer))

  // Nobody in the crew can be promoted, so the test needs to be shown someone who can.
  for role in [Role.officer, :admin, :trainee] { admin.send(Server.people.set_role(old_id, role)) }
  if opens_book {
    voyage.fill_from_everyone()
    voyage.open_book()
  }

  // They sail again, so that there are notes that can still be changed.
  next = voyage.sail_again("The next {name} voyage", crew)
  for about in crew[1..] { next.write(name, about) }
  next.withdraw(name, crew[1])
  next.send_back(name, crew[2])

  Customer {
    people: crew.map(it => voyage.trainee(it)),
    staff: [copy admin, copy clerk],  // They may see every user's data.
    staff_only: [
      "/_calls/people/*",
      "/_calls/voyages/* except /_calls/voyages/list",
      "/_calls/watches/*",
      "/_calls/crew/*",
      "/_calls/review/*",
      "/_calls/book/*",
      "/_calls/pages/* except /_calls/pages/mine",
      "/_calls/pass_records/* except /_calls/pass_records/mine",
      "/_calls/passes/*",
      "/_calls/progress/*",
    ],
    refused: [(signed_out, "/_calls/account/me"), (clerk, only_for_admins)],
    leavers: [(leaver, admin.new_call(Server.people.set_disabled(leaver_id, true)))],
  }
}
