import tasks
import test_tabs { css, open_tab }
import server/scenarios { anonymous, day, kill, move_clock, start }
import ./account { sign_in_by_form }
import ./gangway
import ./main { play_at_sea }
import ./sailing { bad_code, board_with, empty_voyage, pass_works, voyage_at_sea }
import ./voyages
import ./writing

with scenarios

test "a pass signs its trainee in, once, and a password that's refused doesn't use it up" {
  play_at_sea(() => {
    voyage = voyage_at_sea()
    (pass, _) = (voyage.pass_for("Ann"), voyage.pass_for("Bo"))
    typed = pass.code.lower_ascii().replace("-", " ")
    expect anonymous().send(Server.gangway.board(typed, "short")) fails e and e.field == "password"
    expect board_with(typed).send(Server.writing.desk(voyage.id)).me.name == "Ann"
    expect not pass_works(pass.code)
    anonymous().send(Server.account.sign_in(pass.signs_in_as, "a-password"))
  })
}

test "a made-up code is refused, whatever the password" {
  (code, password) = (each("K7QM-2X9D-HT4B-C8WN", "", "-"), each("short", "a-password"))
  play_at_sea(() => {
    _ = voyage_at_sea().pass_for("Ann")
    expect anonymous().send(Server.gangway.board(code, password)) fails e and e.message == bad_code
  })
}

test "a pass outlasts a restart, and works for 30 days" {
  play_at_sea(() => {
    voyage = voyage_at_sea()
    (bo, cy, di) = (voyage.pass_for("Bo"), voyage.pass_for("Cy"), voyage.pass_for("Di"))
    kill()
    move_clock(day * 29)
    start([])
    expect pass_works(bo.code)
    move_clock(day - 1m)
    expect pass_works(di.code)
    move_clock(2m)
    expect not pass_works(cy.code)
  })
}

test "someone who has used a pass can sail again by their address, and a namesake is a stranger" {
  play_at_sea(() => {
    (first, second) = (voyage_at_sea(), empty_voyage("Second voyage"))
    cy = board_with(first.pass_for("Cy").code)
    second.add("Fore Watch", "Cy cy@example.com")
    expect cy.send(Server.voyages.list()).size == 2

    for voyage in [first, second] { voyage.add_names("Fore Watch", "Sam Roe") }
    pass = second.pass_for("Sam Roe")
    expect pass.signs_in_as != first.pass_for("Sam Roe").signs_in_as
    sam = board_with(pass.code)
    expect sam.send(Server.voyages.list()).map(it => it.details.title) == ["Second voyage"]
    expect sam.send(Server.writing.desk(first.id)) fails e and e.kind is :not_found
  })
}

test "if two people use one pass at once, only one gets in" {
  play_at_sea(() => {
    pass = voyage_at_sea().pass_for("Ann")
    simulate(only: [], () => {
      replies = tasks.map_index(2, i => {
        anonymous().post_call(Server.gangway.board(pass.code, "a-password-{i}"))
      })

      expect replies.count(reply => reply.status() == 200) == 1
      for i, reply in replies {
        signing_in = Server.account.sign_in(pass.signs_in_as, "a-password-{i}")
        expect anonymous().post_call(signing_in).status() == reply.status()
      }
    })
  })
}

// ## Through the page

fn board_by_form(tab: test_tabs.BrowserTab, code: Str, password: Str) {
  tab.type("The code on your pass", code)
  tab.type("Choose a password", password)
  tab.click(test_tabs.role(:button, "Come aboard"))
}

const desk_heading = "Kind words before Falmouth"

test "a trainee comes aboard by their pass, and later signs in by the name on it" with test_tabs {
  play_at_sea(() => {
    (pass, tab) = (voyage_at_sea().pass_for("Ann"), open_tab("/"))
    tab.click("I have a boarding pass")
    board_by_form(tab, "K7QM-2X9D-HT4B-C8WN", "a-password")
    expect tab.is_visible(bad_code)
    typed = pass.code.lower_ascii().replace("-", " ")
    board_by_form(tab, typed, "short")
    expect tab.has_text(css("form"), "8 characters") and not tab.is_visible(bad_code)
    board_by_form(tab, typed, "a-password")
    expect tab.is_visible(desk_heading)

    for step in ["Your account", "Sign out"] { tab.click(step) }
    sign_in_by_form(tab, "{pass.signs_in_as.upper_ascii()} ")
    expect tab.is_visible(desk_heading)
  })
}

test "if the reply is lost, the trainee is told to sign in with the password that they chose"
    with test_tabs {
  play_at_sea(() => {
    (pass, tab) = (voyage_at_sea().pass_for("Ann"), open_tab("/"))
    tab.click("I have a boarding pass")
    tab.set_network(:lost_reply(1))
    for _ in 0..2 {
      board_by_form(tab, pass.code, "a-password")
      scenarios.wait(1m)
    }

    expect tab.is_visible(bad_code)
    tab.click("Sign in with a password")
    sign_in_by_form(tab, pass.signs_in_as)
    expect tab.is_visible(desk_heading)
  })
}

test "someone whom a pass has signed out can use it where they are" with test_tabs {
  play_at_sea(() => {
    voyage = voyage_at_sea()
    tab = board_with(voyage.pass_for("Ann").code).open_tab("/")
    pass = voyage.pass_for("Ann", may_end_password: true)
    scenarios.wait(1m)
    tab.click("I have a boarding pass")
    board_by_form(tab, pass.code, "another-password")
    expect tab.is_visible(desk_heading)
  })
}
