import calls { Edit }
import server/access_test { Customer }
import server/scenarios { anonymous }
import server/two_worlds
import ./account { signed_in }
import ./main { play }
import ./pages
import ./people { invited }
import ./review
import ./sailing { Sailing, empty_voyage, ready_voyage, set_sail }
import ./writing

// This fails if a user can see or change what's another's, or use what's only for staff. It finds
// each export by itself. If the app is meant to share something, list that here.
test "each route keeps users apart" with scenarios {
  set_time_limit(5m)
  access_test.run(play, set_up_users, [:shared("/_calls/reset/*")])
}

// ## Secrets
// Each of these plays a scene twice, changing only a secret, and fails if any route then sends an
// outsider something different.

fn note_call(voyage: Sailing, about: Str, text: NoteText) -> calls.ExportCall<NoteText?> {
  Server.writing.send(voyage.id, voyage.id_of(about), Edit.of(none, text))
}

test "before the book opens, Ann can't tell whether anyone has written about her" with scenarios {
  set_time_limit(5m)
  two_worlds.run(play, worlds => {
    voyage = set_sail()
    (bo, note) = (voyage.trainee("Bo"), note_call(voyage, "Ann", "You were brave."))
    _ = worlds.secretly(
      owner: bo,
      outsiders: [voyage.trainee("Ann"), anonymous()],
      () => bo.post_call(note),
    )
  })
}

test "before the book opens, Ann can't tell whether her page is the one that's short"
    with scenarios {
  set_time_limit(5m)
  two_worlds.run(play, worlds => {
    voyage = set_sail()
    voyage.fill_all_but_anns()
    voyage.fill("Ann", ["Bo", "Cy"])
    voyage.write("Di", "Ann")
    approval = Server.review.approve(voyage.id, voyage.read("Di", "Ann"))
    _ = worlds.secretly(
      owner: voyage.officer,
      outsiders: [voyage.trainee("Ann")],
      () => voyage.officer.post_call(approval),
    )

    // With this many ids, the test can't try every combination by itself.
    (ann, ann_id) = (voyage.trainee("Ann"), voyage.id_of("Ann"))
    _ = ann.post_call(Server.writing.note(voyage.id, ann_id))
    _ = ann.post_call(Server.pages.one(voyage.id, ann_id))
    _ = ann.post_call(Server.review.notes(voyage.id, :approved))
  })
}

test "once the book is open, Ann can't tell what's on Bo's page, even if she's promoted"
    with scenarios {
  set_time_limit(5m)
  two_worlds.run(play, worlds => {
    voyage = ready_voyage()
    voyage.officer.send(Server.people.set_role(voyage.id_of("Ann"), :officer))
    ed = voyage.trainee("Ed")
    (first, second) =
      (note_call(voyage, "Bo", "You were brave."), note_call(voyage, "Bo", "You were funny."))
    _ = worlds.secretly_either(
      owner: ed,
      outsiders: [voyage.trainee("Ann"), voyage.trainee("Cy")],
      () => ed.post_call(first),
      () => ed.post_call(second),
    )
    voyage.approve("Ed", "Bo")
    voyage.open_book()
  })
}

test "only staff can tell what a member's email address is" with scenarios {
  set_time_limit(5m)
  two_worlds.run(play, worlds => {
    (admin, (bo, _)) = (signed_in("admin"), invited("bo"))
    _ = worlds.secretly_either(
      owner: admin,
      outsiders: [bo, anonymous()],
      () => admin.post_call(Server.people.invite("Ann", "ann@example.com", :trainee)),
      () => admin.post_call(Server.people.invite("Ann", "amy@example.com", :trainee)),
    )
  })
}

// ## The set-up

// List what a lower role may use after `except`, so that a route that's added later is refused too.
const only_for_admins = """
  /_calls/people/* except /_calls/people/list /_calls/people/invite /_calls/people/withdraw
  /_calls/people/set_disabled
  """

// This is called for each of two users, on one server. If the test can't make an export work, it
// prints a line to add here, and a release waits for that.
fn set_up_users(name: Str) -> Customer {
  var voyage = empty_voyage("The {name} voyage")
  crew: List<Text> = [name, "b-{name}", "c-{name}", "d-{name}"]
  voyage.board("Fore Watch", crew[..2])
  voyage.board("Main Watch", crew[2..])
  (signed_out, admin) = (invited("old-{name}").0, signed_in("admin"))
  expect signed_out.post("/_calls/sign_out", "").status() == 204
  ((clerk, _), (leaver, leaver_id)) =
    (invited("clerk-{name}", :officer), invited("left-{name}", :officer))
  for about in crew { voyage.fill(about, crew.filter(it => it != about)) }
  voyage.open_book()

  // They sail again, so that there are notes that can still be changed.
  var next = empty_voyage("The next {name} voyage")
  next.clients = voyage.clients
  next.add("Fore Watch", crew.map(it => "{it} {it}@example.com").join("\n"))
  for about in crew[1..] { next.write(name, about) }
  next.withdraw(name, crew[1])
  next.send_back(name, crew[2])

  Customer {
    people: crew.map(it => voyage.trainee(it)),
    staff: [copy admin, copy clerk],  // They may see every user's data.
    staff_only: [
      "/_calls/people/*",
      "/_calls/voyages/* except /_calls/voyages/list",
      "/_calls/watches/*",
      "/_calls/crew/*",
      "/_calls/review/*",
      "/_calls/book/*",
      "/_calls/pages/* except /_calls/pages/mine",
      "/_calls/progress/*",
    ],
    refused: [(signed_out, "/_calls/account/me"), (clerk, only_for_admins)],
    leavers: [(leaver, admin.new_call(Server.people.set_disabled(leaver_id, true)))],
  }
}
