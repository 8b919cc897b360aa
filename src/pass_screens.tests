// An officer makes and prints boarding passes from the crew screen.
import test_server { NetworkMode }
import test_tabs { BrowserTab, css }
import server/scenarios { start, wait }
import ./account
import ./main { play_at_sea }
import ./pass_records
import ./sailing {
  Sailing, board_with, empty_voyage, open_voyage_at_sea, pass_works, voyage_at_sea,
}

with scenarios, test_tabs

const for_everyone = "Make passes for everyone"

fn names_on_passes(tab: BrowserTab) -> List<Text> { tab.texts(css(".pass h2")) }

fn codes(tab: BrowserTab) -> List<Text> { tab.texts(css(".pass .code")) }

fn holders(tab: BrowserTab) -> List<Text> { tab.texts(css("li:has(.has-pass) .name")) }

test "passes come by watch and then name, and say all that their trainees need, just once" {
  site_url: Text? = each(none, "http://halcyon.lan:8080")
  play_at_sea(() => {
    if site_url is some(url) { start(["SITE_URL={url}"]) }
    voyage = voyage_at_sea()
    voyage.add_names("Mizzen Watch", "abe")
    tab = voyage.crew_screen()
    tab.click(for_everyone)
    expect names_on_passes(tab) == ["Ann", "Bo", "Cy", "Di", "abe"]
    expect tab.texts(css(".watch-name"))[1..3] == ["Fore Watch", "Main Watch"]
    expect tab.count(css(".pass"), showing: "Biscay Crossing · Halcyon") == 5
    expect tab.texts(css(".sign-in-name"))[2] == "cy@example.com"

    [address, code, name, expires] =
      tab.texts(css("[aria-label=\"Bo's pass\"] dd")) else panic("a pass has four facts")
    expect if site_url is some(url) { address == url } else { address.starts_with("http") }
    expect name == voyage.member("Bo").signs_in_as and expires.starts_with("Mar 31, 2027, 9:00")
    tab.reload()
    expect codes(tab).is_empty() and not tab.screen().contains(code) and holders(tab).size == 5
    expect board_with(code).send(Server.account.me()).name == "Bo"
  })
}

test "an officer chooses whether to replace working passes, and only the passes are printed" {
  play_at_sea(() => {
    voyage = voyage_at_sea()
    (_, bos) = (board_with(voyage.pass_for("Ann").code), voyage.pass_for("Bo"))
    voyage.set_disabled("Di", true)
    tab = voyage.crew_screen()
    tab.click(for_everyone)
    expect tab.is_visible("Already holding a working pass: Bo.")
    tab.click("Make them")
    expect names_on_passes(tab) == ["Cy"]
    expect tab.texts(css(".alert"))
      == ["Di was skipped. Their account has been disabled. Enable it under People first."]
    tab.click("Back to the crew")
    expect holders(tab) == ["Bo", "Cy"]

    for step in ["Add trainees to Mizzen Watch", "They have no email address"] { tab.click(step) }
    tab.type("Names", "Ed")
    for step in ["Add them", for_everyone, "Replace those too", "Make them"] { tab.click(step) }
    expect names_on_passes(tab) == ["Bo", "Cy", "Ed"] and not pass_works(bos.code)
    messages = ["Di was", "Nothing was mailed", "Print", "Back to", "Details", "Your account"]
    expect messages.filter(words => not tab.screen().contains(words)) == []
    tab.set_printing(true)
    expect messages.filter(words => tab.screen().contains(words)) == [] and codes(tab).size == 3
  })
}

test "an officer is warned of a password that was chosen since their screen was drawn" {
  agrees = each(false, true)
  play_at_sea(() => {
    voyage = voyage_at_sea()
    (pass, tab) = (voyage.pass_for("Cy"), voyage.crew_screen())
    tab.click("Options for Cy")
    cy = board_with(pass.code)
    expect holders(tab) == ["Cy"]  // The screen takes two seconds to catch up.
    tab.click("Replace their pass")
    expect tab.is_visible("End Cy's password?") and cy.send(Server.account.me()).name == "Cy"
    if agrees {
      tab.click("End it, and make a pass")
      expect cy.send(Server.account.me()) fails e and e.kind is :signed_out
      expect names_on_passes(tab) == ["Cy"] and pass_works(codes(tab)[0])
    } else {
      tab.click("Cancel")
      expect codes(tab).is_empty()
        and account.signed_in("cy").send(Server.account.me()).name == "Cy"
    }
  })
}

test "a pass can be made once the book is open, and a refusal says why" {
  play_at_sea(() => {
    voyage = open_voyage_at_sea()
    voyage.set_role("Di", :officer)
    tab = voyage.crew_screen()
    expect not tab.is_visible(for_everyone)
    for step in ["Options for Di", "Make a boarding pass"] { tab.click(step) }
    expect tab.has_text(css("body"), "They're an officer now, so they can't have a pass.")
    for step in ["Options for Ann", "Make a boarding pass", "End it, and make a pass"] {
      tab.click(step)
    }

    tab.set_printing(true)
    expect names_on_passes(tab) == ["Ann"] and not tab.screen().contains("officer")
  })
}

test "passes whose reply is lost are made just once, and can be replaced" {
  play_at_sea(() => {
    tab = voyage_at_sea().crew_screen()
    tab.set_network(:lost_reply(1))
    tab.click(for_everyone)
    wait(1m)
    expect tab.screen().contains("the server's reply was lost")
    tab.set_printing(true)
    expect not tab.screen().contains("reply was lost")
    tab.set_printing(false)
    expect holders(tab).size == 4 and scenarios.stored_rows("pass_records").size == 4
    for step in [for_everyone, "Replace those too", "Make them"] { tab.click(step) }
    expect codes(tab).count(code => pass_works(code)) == 4
  })
}

// ## Asking again before the answer has come

// The screen may hold off a press.
fn try_pressing(tab: BrowserTab, steps: [Str]) {
  for step in steps {
    if not tab.is_visible(step) or tab.is_disabled(step) { return }
    tab.click(step)
  }
}

fn three_aboard() -> Sailing {
  voyage = empty_voyage()
  voyage.add_names("Fore Watch", "Ann\nBo\nCy")
  voyage
}

test "passes for everyone stay on the sheet, if one more is tried for while offline" {
  play_at_sea(() => {
    tab = three_aboard().crew_screen()
    tab.set_network(:offline)
    tab.click(for_everyone)
    try_pressing(tab, ["Options for Bo", "Make a boarding pass"])
    tab.set_network(:ok)
    wait(1m)
    expect names_on_passes(tab) == ["Ann", "Bo", "Cy"] and codes(tab).all(code => pass_works(code))
  })
}

test "a pass stays on the sheet, if another is tried for while its reply is on the way" {
  play_at_sea(() => {
    voyage = three_aboard()
    tab = voyage.crew_screen()
    tab.set_network(:late_reply(2s))
    for step in ["Options for Ann", "Make a boarding pass"] { tab.click(step) }
    try_pressing(tab, ["Options for Bo", "Make a boarding pass"])
    wait(1m)
    holding = voyage.crew().trainees.filter(it => it.has_pass).map(it => copy it.berth.name)
    expect holding.has("Ann") and names_on_passes(tab) == holding
  })
}

test "passes can be asked for again once a request has been refused or given up on" {
  play_at_sea(() => {
    voyage = three_aboard()
    voyage.set_disabled("Cy", true)
    tab = voyage.crew_screen()
    for step in ["Options for Cy", "Make a boarding pass"] { tab.click(step) }
    tab.set_network(:offline)
    tab.click(for_everyone)
    wait(1m)
    tab.set_network(:ok)
    wait(1m)
    tab.click(for_everyone)
    expect names_on_passes(tab) == ["Ann", "Bo"]
    tab.click("Details")
    expect tab.browser_messages().is_empty()
  })
}

test "codes don't outlast the crew screen, even if they come after it has been left" {
  is_late = each(false, true)
  play_at_sea(() => {
    tab = three_aboard().crew_screen()
    tab.set_allowed(:dialogs, true)  // The officer agrees to leave.
    if is_late { tab.set_network(:late_reply(2s)) }
    tab.click(for_everyone)
    tab.set_network(:ok)
    tab.click("Details")
    wait(1m)
    expect tab.address().ends_with("/details")
    tab.click("Crew")
    expect codes(tab).is_empty() and holders(tab) == ["Ann", "Bo", "Cy"]
  })
}

// Cy has a password.
type Press = everyone | one(Text) | another_screen

fn press(tab: BrowserTab, choice: Press) {
  match choice {
    :everyone => try_pressing(tab, [for_everyone, "Replace those too", "Make them"])
    :one(name) => {
      try_pressing(tab, ["Options for {name}"])
      for item in ["Make a boarding pass", "Replace their pass"] { try_pressing(tab, [item]) }
    }
    :another_screen => try_pressing(tab, ["Details"])
  }

  // Any dialog or menu is put away if it can be, to free the screen for the next press.
  if not tab.is_visible("End Cy's password?") { tab.press("escape") }
}

fn passes_made(voyage: Sailing, name: Str) -> Int {
  voyage.officer.send(Server.pass_records.of_trainee(voyage.id, voyage.id_of(name))).size
}

test "whatever is pressed while passes are on their way, none is lost without a warning" {
  set_time_limit(2m)
  delay = each(NetworkMode.offline, :late_request(2s), :late_reply(2s))
  bo_has_pass = each(false, true)
  first = each(Press.everyone, :one("Ann"), :one("Cy"))
  second = each(Press.everyone, :one("Ann"), :one("Bo"), :one("Cy"), :another_screen)
  play_at_sea(() => {
    (voyage, names) = (three_aboard(), ["Ann", "Bo", "Cy"])
    _ = board_with(voyage.pass_for("Cy").code)
    if bo_has_pass { _ = voyage.pass_for("Bo") }
    (tab, before) = (voyage.crew_screen(), Map.of(names, it => (Text(it), passes_made(voyage, it))))
    if first == :one("Cy") { press(tab, first) }
    tab.set_network(delay)
    if first == :one("Cy") { tab.click("End it, and make a pass") } else { press(tab, first) }
    if tab.count(css("dialog[open]")) == 0 { press(tab, second) }
    wait(1s)
    tab.set_network(:ok)
    wait(1m)
    try_pressing(tab, ["End it, and make a pass"])

    served = names.filter(it => before.get(it) != passes_made(voyage, it)).map(it => Text(it))
    was_warned = second is :another_screen and tab.browser_messages().size == 1
    expect not served.is_empty() and (was_warned or names_on_passes(tab) == served)
    expect codes(tab).all(code => pass_works(code))
  })
}
