// What an officer is told of a trainee's password.
import test_tabs { BrowserTab, css }
import server/scenarios
import ./crew
import ./main { play }
import ./people
import ./sailing { empty_voyage, open_voyage_of_four, pass_works }

with scenarios, test_tabs

// Which of these menus have the item.
fn offering(tab: BrowserTab, item: Str, menus: [Str]) -> List<Text> {
  var found = List<Text>()
  for name in menus {
    tab.click("Options for {name}")
    if tab.texts(css("[role=menuitem]")).has(item) { found.push(name) }
    tab.press("escape")
  }

  found
}

test "the screens tell a password that was ended from one never chosen, and from no account" {
  play(() => {
    var voyage = empty_voyage()
    voyage.board("Fore Watch", ["Ann"])
    voyage.add("Fore Watch", "Bo bo@example.com\nCy cy@example.com")
    _ = voyage.pass_for("Ann", may_end_password: true)
    voyage.move("Cy", none)
    voyage.officer.send(Server.people.withdraw(voyage.id_of("Cy")))

    tab = voyage.crew_screen()
    expect tab.texts(css("li .name, li .warning"))
      == ["Ann", "Has no password", "Bo", "Hasn't signed in yet", "Cy"]
    expect tab.texts(css(".ashore h2, .ashore .name")) == ["Taken off the voyage", "Cy"]
    expect offering(tab, "Invite again", ["Ann", "Bo", "Cy"]) == ["Ann", "Bo"]
    expect offering(tab, "Correct their address", ["Ann", "Bo", "Cy"]) == ["Bo"]

    tab.visit("/people")
    expect tab.texts(css("tbody td:nth-child(1), tbody td:nth-child(4)"))
      == ["Admin", "Active", "Ann", "Active", "Bo", "Invited"]
    expect offering(tab, "Withdraw the invitation", ["ann@example.com", "bo@example.com"])
      == ["bo@example.com"]
  })
}

test "an old shipmate can't invite someone again once a pass has ended their password" {
  play(() => {
    first = open_voyage_of_four()
    first.set_role("Ed", :officer)
    his = empty_voyage("Ed's voyage", started_by: first.trainee("Ed"))
    his.add("Fore Watch", "Ann ann@example.com")
    pass = first.pass_for("Ann", may_end_password: true)
    expect his.officer.send(Server.crew.invite_again(his.id, his.id_of("Ann"))) fails e
      and e.message == "They've already accepted their invitation."
    expect pass_works(pass.code)
  })
}
