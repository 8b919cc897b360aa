import tasks
import server/scenarios { anonymous, checkpoint, count_writes_containing, set_peer, wait }
import ./account { code_in, link_works, mailed_code }
import ./crew
import ./main { play, play_at_sea }
import ./passes
import ./people
import ./reset
import ./sailing { board_with, empty_voyage, open_voyage_at_sea, pass_works, voyage_at_sea }
import ./gangway

with scenarios

test "a code is never saved or logged" {
  play_at_sea(() => {
    (voyage, since) = (voyage_at_sea(), checkpoint())
    code = voyage.pass_for("Ann").code
    expect pass_works(code) and not pass_works(code)
    expect count_writes_containing(pass_codes.hash(code)) > 0
    for text in [copy code, code.replace("-", "")] {
      expect count_writes_containing(text) == 0 and since.places_reached(text).is_empty()
    }
  })
}

test "a pass is refused, with the reason, for someone who is disabled, an officer or ashore" {
  play_at_sea(() => {
    voyage = voyage_at_sea()
    voyage.set_disabled("Ann", true)
    voyage.move("Bo", none)
    voyage.promote_as_of_old("Cy", each(:officer, :admin))
    expect voyage.pass_for("Ann") fails e
      and e.message.starts_with("Their account has been disabled")
    expect voyage.pass_for("Bo") fails e and e.message == "That trainee isn't aboard this voyage."
    expect voyage.pass_for("Cy") fails e and e.message.starts_with("They're an officer now")
  })
}

// ## What ends a pass, and what a pass ends

type Ending =
  | newer_pass
  | invited_again
  | invited_from_people
  | added_to_a_voyage
  | disabled
  | promoted
  | address_corrected
  | withdrawn

test "a pass ends for good, even if what ended it is undone" {
  ending = each(Ending.all)
  play(() => {
    voyage = voyage_at_sea()
    (officer, id) = (copy voyage.officer, voyage.id_of("Cy"))
    (cys, dis) = (voyage.pass_for("Cy"), voyage.pass_for("Di"))
    match ending {
      :newer_pass => _ = voyage.pass_for("Cy")
      :invited_again => officer.send(Server.crew.invite_again(voyage.id, id))
      :invited_from_people => officer.send(Server.people.invite("Cy", "CY@example.com", :trainee))
      :added_to_a_voyage => empty_voyage("Next voyage").add("Fore Watch", "Cy cy@example.com")
      :disabled => {
        for is_off in [true, false] { voyage.set_disabled("Cy", is_off) }
      }
      :promoted => {
        voyage.move("Cy", none)
        for role in [Role.officer, :trainee] { voyage.set_role("Cy", role) }
      }
      :address_corrected => {
        for address in ["cy@example.org", "cy@example.com"] {
          voyage.correct_address("Cy", address)
        }
      }
      :withdrawn => {
        voyage.move("Cy", none)
        officer.send(Server.people.withdraw(id))
        voyage.add("Main Watch", "Cy cy@example.com")
      }
    }

    expect not pass_works(cys.code) and pass_works(dis.code)
  })
}

test "a pass goes on working once its maker is disabled or demoted" {
  is_disabled = each(true, false)
  play(() => {
    (voyage, (maker, maker_id)) = (voyage_at_sea(), people.invited("mate", :officer))
    making = Server.passes.make_one(voyage.id, voyage.id_of("Ann"), false)
    code = copy maker.send(making).passes[0].code
    if is_disabled {
      voyage.officer.send(Server.people.set_disabled(maker_id, true))
    } else {
      voyage.officer.send(Server.people.set_role(maker_id, :trainee))
    }

    expect maker.post_call(making).status() == if is_disabled { 401 } else { 403 }
    expect board_with(code).send(Server.account.me()).name == "Ann"
  })
}

test "a pass ends every earlier link, even one that's waiting to be mailed" {
  (relay, delay) = (each(scenarios.PeerResponse.ok, :down, :slow(20s)), each(0s, 5s, 1m))
  play(() => {
    (voyage, since) = (empty_voyage(), checkpoint())
    set_peer("smtp", relay)
    voyage.add("Fore Watch", "Flo flo@example.com\nGus gus@example.com")
    wait(delay)
    (flo, gus) = (voyage.pass_for("Flo"), voyage.pass_for("Gus"))
    set_peer("smtp", :ok)
    wait(10m)
    for mail in since.outgoing_calls("MAIL") { expect not link_works(code_in(mail)) }
    expect pass_works(flo.code)

    later = checkpoint()
    voyage.officer.send(Server.crew.invite_again(voyage.id, voyage.id_of("Gus")))
    expect not pass_works(gus.code) and link_works(mailed_code("gus", later))
  })
}

test "asking for a link doesn't end a pass, or bring back the invitation that the pass ended" {
  play(() => {
    voyage = voyage_at_sea()
    pass = voyage.pass_for("Cy")
    wait(11m)  // A link is mailed at most every ten minutes.
    since = checkpoint()
    anonymous().send(Server.reset.send_link("cy@example.com"))
    wait(1m)
    expect since.outgoing_calls("MAIL").is_empty() and pass_works(pass.code)
  })
}

// ## A forgotten password

test "a pass only ends a password by agreement, and the account is still never moved or withdrawn" {
  play_at_sea(() => {
    var voyage = voyage_at_sea()
    (officer, id) = (copy voyage.officer, voyage.id_of("Cy"))
    voyage.clients["Cy"] = board_with(voyage.pass_for("Cy").code)
    voyage.fill("Ann", ["Cy"])
    expect voyage.pass_for("Cy") fails e and e.code == "has_password"
    sessions = [voyage.trainee("Cy"), account.signed_in("cy")]
    for session in sessions { _ = session.send(Server.account.me()) }

    var pass = voyage.pass_for("Cy", may_end_password: true)
    if each(false, true) { pass = voyage.pass_for("Cy") }
    for session in sessions {
      expect session.send(Server.account.me()) fails e and e.kind is :signed_out
    }

    expect anonymous().send(Server.account.sign_in("cy@example.com", "a-password")) fails e
      and e.message == "Those details don't match an account."
    expect voyage.correct_address("Cy", "cy@example.org") fails e
      and e.message.starts_with("They've already chosen a password")
    voyage.move("Cy", none)
    expect officer.send(Server.people.withdraw(id)) fails e
      and e.message.starts_with("They've had a password")

    voyage.move("Cy", "Main Watch")
    voyage.clients["Cy"] = board_with(pass.code, "another-password")
    expect voyage.note("Cy", "Ann").status == :approved
  })
}

test "a pass ends a reset link too, even one that's waiting to be mailed" {
  (relay, delay) = (each(scenarios.PeerResponse.ok, :down, :slow(20s)), each(0s, 5s, 1m))
  is_second_pass = each(false, true)
  play(() => {
    var voyage = empty_voyage()
    voyage.board("Main Watch", ["Cy"])
    wait(11m)
    since = checkpoint()
    set_peer("smtp", relay)
    if is_second_pass {
      _ = voyage.pass_for("Cy", may_end_password: true)
      voyage.officer.send(Server.crew.invite_again(voyage.id, voyage.id_of("Cy")))
    } else {
      anonymous().send(Server.reset.send_link("cy@example.com"))
    }

    wait(delay)
    pass = voyage.pass_for("Cy", may_end_password: true)
    set_peer("smtp", :ok)
    wait(10m)
    for mail in since.outgoing_calls("MAIL") { expect not link_works(code_in(mail)) }
    expect pass_works(pass.code)
  })
}

test "someone whose password was ended can be invited again" {
  play(() => {
    var voyage = empty_voyage()
    voyage.board("Main Watch", ["Cy"])
    (pass, since) = (voyage.pass_for("Cy", may_end_password: true), checkpoint())
    voyage.officer.send(Server.crew.invite_again(voyage.id, voyage.id_of("Cy")))
    expect not pass_works(pass.code) and link_works(mailed_code("cy", since))
  })
}

// ## Passes for everyone

fn names_on(batch: Batch) -> List<Text> { batch.passes.map(pass => copy pass.trainee.name) }

test "a whole voyage is sailed from passes" {
  play_at_sea(() => {
    voyage = open_voyage_at_sea()
    expect voyage.clients.keys() == ["Ann", "Bo", "Cy", "Di"]
    for name, client in voyage.clients {
      page = voyage.page_of(client)
      expect page.trainee.name == name and page.notes.size == 3
    }
  })
}

test "passes for everyone spare passwords, skip the disabled, and only replace others on request" {
  play_at_sea(() => {
    voyage = voyage_at_sea()
    (ann, bos) = (board_with(voyage.pass_for("Ann").code), voyage.pass_for("Bo"))
    voyage.set_disabled("Di", true)
    first = voyage.passes_for_all()
    expect names_on(first) == ["Cy"]
    expect first.skipped.map(it => "{it.name}: {it.reason}")
      == ["Di: Their account has been disabled. Enable it under People first."]
    expect voyage.crew().trainees.map(it => it.has_pass) == [false, true, true, false]

    second = voyage.passes_for_all(replaces_working: true)
    expect names_on(second) == ["Bo", "Cy"] and second.skipped == first.skipped
    expect not pass_works(bos.code) and not pass_works(first.passes[0].code)
    expect second.passes.all(pass => pass_works(pass.code))
    expect ann.send(Server.account.me()).name == "Ann"
  })
}

test "a pass that has expired isn't a working one" {
  play_at_sea(() => {
    var voyage = voyage_at_sea()
    _ = voyage.passes_for_all()
    scenarios.move_clock(lifetime + 1m)
    voyage.officer = account.signed_in("admin")
    expect not voyage.crew().trainees.any(it => it.has_pass)
    expect voyage.passes_for_all().passes.size == 4
  })
}

test "if a pass is used just as everyone's are replaced, the trainee is left one way in" {
  play_at_sea(() => {
    voyage = voyage_at_sea()
    pass = voyage.pass_for("Ann")
    simulate(only: [], () => {
      replies = tasks.map_index(2, i => match i {
        0 => anonymous().post_call(Server.gangway.board(pass.code, "a-password"))
        else => voyage.officer.post_call(Server.passes.make_all(voyage.id, true))
      })

      ann = voyage.member("Ann")
      expect replies[1].status() == 200 and ann.has_pass == (replies[0].status() != 200)
      expect ann.password == if ann.has_pass { :never_chosen } else { :chosen }
    })
  })
}

// ## Old shipmates

const old_shipmate = "You sailed with them as a trainee, so another officer has to do that."

test "an old shipmate makes nobody's pass, and no pass opens an officer's account" {
  play_at_sea(() => {
    first = open_voyage_at_sea()
    first.set_role("Di", each(:officer, :admin))
    second = first.sail_again("Second voyage", ["Cy"])
    (di, cy_id) = (first.trainee("Di"), first.id_of("Cy"))
    for agrees in [false, true] {
      expect di.send(Server.passes.make_one(first.id, cy_id, agrees)) fails e
        and e.kind is :forbidden
      expect di.send(Server.passes.make_one(second.id, cy_id, agrees)) fails e
        and e.message == old_shipmate
    }

    expect first.trainee("Cy").send(Server.account.me()).name == "Cy"
    pass = second.pass_for("Cy", may_end_password: true)
    batch = di.send(Server.passes.make_all(second.id, true))
    expect batch.passes.is_empty() and batch.skipped.is_empty()

    second.move("Cy", none)
    first.set_role("Cy", :officer)
    expect not pass_works(pass.code)
    expect first.pass_for("Cy", may_end_password: true) fails e
      and e.message.starts_with("They're an officer now")
    first.set_role("Cy", :trainee)
    expect not pass_works(pass.code)
  })
}

test "an old shipmate is told of skipping anyone who has never had a password, pass or no pass" {
  has_pass = each(false, true)
  play_at_sea(() => {
    (first, second) = (voyage_at_sea(), empty_voyage("Second voyage"))
    di = board_with(first.pass_for("Di").code)
    first.move("Di", none)
    first.set_role("Di", :officer)
    second.add("Fore Watch", "Cy cy@example.com\nZed zed@example.com")
    if has_pass { _ = first.pass_for("Cy") }
    batch = di.send(Server.passes.make_all(second.id, false))
    expect names_on(batch) == ["Zed"]
    expect batch.skipped.map(it => "{it.name}: {it.reason}") == ["Cy: {old_shipmate}"]
    expect di.send(Server.crew.list(second.id)).trainees.map(it => (it.password, it.has_pass))
      == [(:never_chosen, false), (:never_chosen, true)]
  })
}
