// An officer corrects a trainee's email address.
import test_tabs { BrowserTab, css }
import server/scenarios { anonymous, as_user, checkpoint, wait }
import ./account { code_mailed_to, mailed_code }
import ./crew { CrewMember }
import ./main { play }
import ./pages
import ./reset
import ./sailing { Sailing, full_voyage }

with scenarios, test_tabs

const mistyped = "flo@exmaple.com"

// Flo hasn't signed in, and has notes from Ann, Bo and Cy. Returns the code in her invitation too.
fn voyage_with_flo() -> (Sailing, Text) {
  (voyage, since) = (full_voyage(), checkpoint())
  voyage.add("Fore Watch", "Flo, {mistyped}")
  voyage.fill("Flo", ["Ann", "Bo", "Cy"])
  (voyage, code_mailed_to(mistyped, since))
}

fn link_works(code: Str) -> Bool {
  anonymous().send(Server.reset.set_password(code, "a-password")) catch e {
    expect e.code == "bad-link"
    return false
  }

  true
}

fn correct_by_form(tab: BrowserTab, address: Str) {
  for step in ["Options for Flo", "Correct their address"] { tab.click(step) }
  tab.type("Their email", address)
  tab.click("Save and invite")
}

fn words_on_page(address: Str, voyage: Sailing) -> List<Text> {
  client =
    as_user("flo").with_login(anonymous().post_call(Server.account.sign_in(address, "a-password")))
  page = client.send(Server.pages.mine(voyage.id)) else panic("the book is open")
  page.notes.map(note => copy note.text)
}

const flos_notes: List<Text> = ["Ann thanks Flo.", "Bo thanks Flo.", "Cy thanks Flo."]

test "a mistyped address is corrected, and only the new link leads to the trainee's page" {
  play(() => {
    (voyage, first_code) = voyage_with_flo()
    voyage.open_book()
    (tab, since) = (voyage.officer.open_tab("/voyages/{voyage.id}/crew"), checkpoint())
    correct_by_form(tab, "ann@example.com")
    expect tab.has_text(css("dialog"), "ann@example.com already has an account.")
    tab.type("Their email", "flo@")
    tab.click("Save and invite")
    expect tab.has_text(css("dialog"), "“flo@” isn't an email address.")
    tab.type("Their email", "flo@example.com")
    tab.click("Save and invite")
    expect tab.is_visible("flo@example.com") and not tab.is_visible(mistyped)

    expect not link_works(first_code)
    wait(11m)  // A reset is mailed at most every ten minutes.
    anonymous().send(Server.reset.send_link(mistyped))
    wait(1m)
    expect since.outgoing_calls("MAIL {mistyped}").is_empty()
    expect link_works(mailed_code("flo", since))
    expect words_on_page("flo@example.com", voyage) == flos_notes

    tab.reload()
    tab.click("Options for Flo")
    expect tab.texts(css("[role=menuitem]")) == ["Correct their name"]
  })
}

// ## Made-up histories

table Mailbox | address: Str {
  first       | "flo@exmaple.com"
  second      | "flo@example.org"
  third       | "flo@example.net"
}

type Step = correct(to: Mailbox) | invite_again | ask_for_reset(Mailbox) | wait_a_while | accept

test "a link only works if it went to the address that the trainee has had ever since" (
  opens_first: Bool,
  steps: [Step; 8],
) {
  set_time_limit(5m)
  play(() => {
    (voyage, first_code) = voyage_with_flo()
    if opens_first { voyage.open_book() }
    (flo, tab) = (voyage.member("Flo"), voyage.officer.open_tab("/voyages/{voyage.id}/crew"))
    var mailbox = Mailbox.first, has_password = false
    var codes: List<Text> = [first_code], earlier_codes = List<Text>()
    for step in steps[..] + [Step.accept] {
      since = checkpoint()
      match step {
        :correct(to) if to != mailbox and not has_password => {
          correct_by_form(tab, to.address)
          mailbox = to
          earlier_codes.append(replace(edit codes, []))
        }
        :invite_again if not has_password =>
          voyage.officer.send(Server.crew.invite_again(voyage.id, flo.id))
        :ask_for_reset(by) => anonymous().send(Server.reset.send_link(by.address))
        :wait_a_while => wait(11m)
        :accept if not has_password => {
          expect link_works(codes.last() else panic("nothing was mailed to her address"))
          has_password = true
        }
        else => {}
      }

      wait(2s)
      mailed = since.outgoing_calls("MAIL {mailbox.address}")
      expect since.outgoing_calls("MAIL").size == mailed.size
      if not mailed.is_empty() { codes.push(code_mailed_to(mailbox.address, since)) }
      expect not earlier_codes.any(code => link_works(code))
      expect voyage.member("Flo")
        == CrewMember { ..flo, email: mailbox.address, is_invited: not has_password }
    }

    voyage.open_book()
    expect words_on_page(mailbox.address, voyage) == flos_notes
  })
}
