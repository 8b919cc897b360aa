// An officer corrects a trainee's email address.
import tasks
import test_tabs { BrowserTab, css }
import server/scenarios { anonymous, checkpoint, move_clock, set_peer, wait }
import ./account { code_mailed_to, link_works, mailed_code, signed_in }
import ./crew { CrewMember }
import ./main { play }
import ./pages { Page }
import ./people { invited }
import ./reset
import ./sailing { Sailing, empty_voyage, open_voyage_of_four, voyage_with_every_note }

with scenarios, test_tabs

const mistyped = "flo@exmaple.com"

// Flo hasn't signed in, and has notes from Ann, Bo and Cy. Returns the code in her invitation too.
fn voyage_with_flo() -> (Sailing, Text) {
  (voyage, since) = (voyage_with_every_note(), checkpoint())
  voyage.add("Fore Watch", "Flo, {mistyped}")
  voyage.fill("Flo", ["Ann", "Bo", "Cy"])
  (voyage, code_mailed_to(mistyped, since))
}

fn correct_by_form(tab: BrowserTab, address: Str) {
  for step in ["Options for Flo", "Correct their address"] { tab.click(step) }
  tab.type("Their email", address)
  tab.click("Save and invite")
}

fn words_on(page: Page) -> List<Text> { page.notes.map(note => copy note.text) }

const flos_notes: List<Text> = ["Ann thanks Flo.", "Bo thanks Flo.", "Cy thanks Flo."]

test "a mistyped address is corrected, and only the new link leads to the trainee's page" {
  play(() => {
    (voyage, first_code) = voyage_with_flo()
    voyage.open_book()
    (tab, since) = (voyage.crew_screen(), checkpoint())
    correct_by_form(tab, "ann@example.com")
    expect tab.has_text(css("dialog"), "ann@example.com already has an account.")
    tab.type("Their email", "flo@")
    tab.click("Save and invite")
    expect tab.has_text(css("dialog"), "“flo@” isn't an email address.")
    tab.type("Their email", "flo@example.com")
    tab.click("Save and invite")
    expect tab.is_visible("flo@example.com") and not tab.is_visible(mistyped)

    expect not link_works(first_code)
    wait(11m)  // A reset is mailed at most every ten minutes.
    anonymous().send(Server.reset.send_link(mistyped))
    wait(1m)
    expect since.outgoing_calls("MAIL {mistyped}").is_empty()
    expect link_works(mailed_code("flo", since))
    expect words_on(voyage.page_of(signed_in("flo"))) == flos_notes

    expect voyage.correct_address("Flo", "flo@example.org") fails e
      and e.message == "They've already chosen a password, so their address can't be changed."
    tab.reload()
    tab.click("Options for Flo")
    expect tab.texts(css("[role=menuitem]"))
      == ["Correct their name", "Make a boarding pass", "See their passes"]
  })
}

test "an old shipmate can't correct an address from any voyage, even if either was taken off" {
  taken_off: Text? = each(none, "Ed", "Flo")
  play(() => {
    ((voyage, _), next) = (voyage_with_flo(), empty_voyage("Next voyage"))
    if taken_off is some(name) { voyage.move(name, none) }
    voyage.open_book()
    voyage.set_role("Ed", each(:officer, :admin))
    since = checkpoint()
    next.add("Fore Watch", "Flo, {mistyped}")
    (ed, latest_code) = (voyage.trainee("Ed"), code_mailed_to(mistyped, since))

    expect ed.send(voyage.correction("Flo", "ed2@example.com")) fails e and e.kind is :forbidden
    expect ed.send(next.correction("Flo", "ed2@example.com")) fails e
      and e.message == "You sailed with them as a trainee, so another officer has to do that."
    expect link_works(latest_code)
  })
}

test "an address that's invalid or in use is refused, and the link still works" {
  (address, refusal) = each(
    ("", "“” isn't an email address."),
    ("flo@example", "“flo@example” isn't an email address."),
    ("Flo <flo@example.com>", "“Flo <flo@example.com>” isn't an email address."),
    (" ANN@example.com ", "ANN@example.com already has an account."),
    ("gus@example.com", "gus@example.com already has an account."),
    (mistyped, "{mistyped} already has an account."),
  )

  play(() => {
    (voyage, code) = voyage_with_flo()
    voyage.add("Main Watch", "Gus, gus@example.com")
    voyage.set_disabled("Gus", true)
    expect voyage.correct_address("Flo", address) fails e and e.message == refusal
    expect link_works(code)
  })
}

test "an account that's disabled, or is now an officer's, keeps its address" {
  play(() => {
    (voyage, _) = voyage_with_flo()
    voyage.set_disabled("Flo", true)
    expect voyage.correct_address("Flo", "flo@example.com") fails e
      and e.message == "Their account has been disabled. Enable it under People first."
    voyage.set_disabled("Flo", false)
    voyage.open_book()
    voyage.set_role("Flo", :officer)
    expect voyage.correct_address("Flo", "flo@example.com") fails e
      and e.message == "They're an officer now, so their address can't be changed."
    expect voyage.member("Flo").email == mistyped
  })
}

test "a disabled officer is refused a pass or an address as disabled, and a berth as an officer" {
  play(() => {
    (voyage, _) = voyage_with_flo()
    voyage.correct_address("Flo", "flo@example.com")
    voyage.open_book()
    voyage.set_role("Flo", :officer)
    voyage.set_disabled("Flo", true)
    disabled = "Their account has been disabled. Enable it under People first."
    expect voyage.pass_for("Flo") fails e and e.message == disabled
    expect voyage.correct_address("Flo", "flo@example.org") fails e and e.message == disabled
    officer = "flo@example.com is an officer, and can't be a trainee too."
    expect voyage.sail_again("Next voyage", ["Flo"]) fails e and e.message == officer
    expect voyage.officer.send(Server.crew.invite_again(voyage.id, voyage.id_of("Flo"))) fails e
      and e.message == officer
  })
}

test "having had a password is the reason that's given, even if the account is disabled too" {
  play(() => {
    voyage = open_voyage_of_four()
    if each(false, true) { _ = voyage.pass_for("Ann", may_end_password: true) }
    voyage.set_disabled("Ann", true)
    expect voyage.correct_address("Ann", "ann@example.org") fails e
      and e.message == "They've already chosen a password, so their address can't be changed."
  })
}

test "any officer corrects an expired invitation, for every voyage that its trainee is on" {
  play(() => {
    ((voyage, _), next) = (voyage_with_flo(), empty_voyage("Next voyage"))
    next.add("Main Watch", "Flo, {mistyped}\nAnn, ann@example.com")
    next.move("Flo", none)
    voyage.open_book()
    move_clock(200h)  // An invitation lasts a week.
    ((mate, _), since) = (invited("mate", :officer), checkpoint())
    correct_by_form(next.run_by(mate).crew_screen(), "flo@example.com")
    expect link_works(mailed_code("flo", since))
    expect words_on(voyage.page_of(signed_in("flo"))) == flos_notes
    next.add("Main Watch", "Flo, flo@example.com")
    expect next.id_of("Flo") == voyage.id_of("Flo")
  })
}

test "an invitation that's still waiting to be mailed never goes to the old address" {
  play(() => {
    voyage = empty_voyage()
    set_peer("smtp", :down)
    voyage.add("Fore Watch", "Flo, {mistyped}")
    wait(1m)
    voyage.correct_address("Flo", "flo@example.com")
    since = checkpoint()
    set_peer("smtp", :ok)
    wait(10m)
    expect since.outgoing_calls("MAIL {mistyped}").is_empty()
    expect link_works(mailed_code("flo", since))
  })
}

test "an officer whose screen is behind can't undo another's correction" {
  play(() => {
    (voyage, _) = voyage_with_flo()
    late = voyage.correction("Flo", "flo@example.org")
    voyage.correct_address("Flo", "flo@example.com")
    expect voyage.officer.send(late) fails e and e.code == "changed_elsewhere"
  })
}

test "if a stranger uses the link just as the address is corrected, only one of those happens" {
  play(() => {
    (voyage, code) = voyage_with_flo()
    correcting = voyage.correction("Flo", "flo@example.com")
    simulate(only: [], () => {
      replies = tasks.map_index(2, i => match i {
        0 => voyage.officer.post_call(correcting)
        else => anonymous().post_call(Server.reset.set_password(code, "a-password"))
      })

      expect replies.count(reply => reply.status() == 200) == 1
      flo = voyage.member("Flo")
      expect flo.password == if flo.email == mistyped { :chosen } else { :never_chosen }
    })
  })
}

// ## Made-up histories

table Mailbox | address: Str {
  first       | "flo@exmaple.com"
  second      | "flo@example.org"
  third       | "flo@example.net"
}

type Step = correct(to: Mailbox) | invite_again | ask_for_reset(Mailbox) | wait_a_while | accept

test "a link only works if it went to the address that the trainee has had ever since" (
  opens_first: Bool,
  steps: [Step; 8],
) {
  set_time_limit(5m)
  play(() => {
    (voyage, first_code) = voyage_with_flo()
    if opens_first { voyage.open_book() }
    (flo, tab) = (voyage.member("Flo"), voyage.crew_screen())
    var mailbox = Mailbox.first, has_password = false
    var codes: List<Text> = [first_code], earlier_codes = List<Text>()
    for step in steps[..] + [Step.accept] {
      since = checkpoint()
      match step {
        :correct(to) if to != mailbox and not has_password => {
          correct_by_form(tab, to.address)
          mailbox = to
          earlier_codes.append(replace(edit codes, []))
        }
        :invite_again if not has_password =>
          voyage.officer.send(Server.crew.invite_again(voyage.id, flo.id))
        :ask_for_reset(by) => anonymous().send(Server.reset.send_link(by.address))
        :wait_a_while => wait(11m)
        :accept if not has_password => {
          expect link_works(codes.last() else panic("nothing was mailed to her address"))
          has_password = true
        }
        else => {}
      }

      wait(2s)
      mailed = since.outgoing_calls("MAIL {mailbox.address}")
      expect since.outgoing_calls("MAIL").size == mailed.size
      if not mailed.is_empty() { codes.push(code_mailed_to(mailbox.address, since)) }
      expect not earlier_codes.any(code => link_works(code))
      expect voyage.member("Flo") == CrewMember {
        ..flo,
        email: mailbox.address,
        signs_in_as: mailbox.address,
        password: if has_password { :chosen } else { :never_chosen },
      }
    }

    voyage.open_book()
    expect words_on(voyage.page_of(signed_in("flo", mailbox.address))) == flos_notes
  })
}
