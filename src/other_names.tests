// An officer adds a trainee by an address whose account has another name.
import test_tabs { BrowserTab, css }
import server/scenarios { checkpoint, wait }
import ./account { signed_in }
import ./main { play }
import ./pages
import ./people
import ./progress
import ./sailing { Sailing, empty_voyage, open_voyage_of_four, voyage_with_just_enough_notes }
import ./writing

with scenarios, test_tabs

const box = "Names and email addresses"

fn start_adding(voyage: Sailing) -> BrowserTab {
  tab = voyage.crew_screen()
  tab.click("Add trainees to Fore Watch")
  tab
}

fn enter(tab: BrowserTab, list: Str) {
  tab.type(box, list)
  tab.click("Add them")
}

// All that's said in any question that's open.
fn open_question(tab: BrowserTab) -> Text { tab.texts(css("[role=alertdialog]")).join(" ") }

test "an officer is asked before a family's address gives one child the other's account" {
  play(() => {
    (first, second) = (voyage_with_just_enough_notes(), empty_voyage("Second voyage"))
    first.open_book()
    old_page = first.trainee("Ann").send(Server.pages.mine(first.id))
    (tab, since) = (start_adding(second), checkpoint())
    others = "BO, bo@example.com\nZed, zed@example.com"
    enter(tab, "Mia, ann@example.com\n{others}")
    asked = open_question(tab)
    expect asked.contains("ann@example.com is Ann's account, but you've entered Mia.")
    expect asked.contains("one account, with all its pages and notes")
    expect asked.contains("add them by name alone") and asked.split('@').list().size == 2

    tab.click(css("[role=alertdialog] button", text: "Cancel"))
    wait(1m)
    expect second.crew().trainees.is_empty() and since.outgoing_calls("MAIL").is_empty()
    expect not second.officer.send(Server.people.list()).any(it => it.name == "Zed")
    expect tab.value(box) == "Mia, ann@example.com\n{others}"

    enter(tab, "Annie, ann@example.com\n{others}")
    expect open_question(tab)
      .contains("ann@example.com is Ann's account, but you've entered Annie.")
    tab.click("Yes, add them")
    expect tab.texts(css(".watch .name")) == ["Annie", "BO", "Zed"] and not tab.is_visible(box)
    annie = signed_in("ann")
    expect annie.send(Server.writing.desk(second.id)).me.name == "Annie"
    expect annie.send(Server.pages.mine(first.id)) == old_page
  })
}

test "an officer is asked before someone gets the notes about a trainee who was taken off" {
  play(() => {
    var voyage = empty_voyage()
    voyage.board("Fore Watch", ["Al", "Bo"])
    voyage.board("Main Watch", ["Di", "Ed"])
    voyage.fill_from_everyone()
    voyage.move("Al", none)

    tab = start_adding(voyage)
    enter(tab, "Mia al@example.com")
    expect open_question(tab).contains("al@example.com is Al's account, but you've entered Mia.")
    tab.click(css("[role=alertdialog] button", text: "Cancel"))
    expect tab.texts(css(".ashore .name")) == ["Al"]
    expect voyage.open_book() fails e and e.kind is :invalid

    enter(tab, "Al al@example.com")
    expect open_question(tab) == ""
      and voyage.officer.send(Server.progress.of_book(voyage.id)).is_ready

    tab.click("Add trainees to Fore Watch")
    enter(tab, "Mia al@example.com")
    expect open_question(tab) == "" and tab.is_visible("al@example.com is already aboard, as Al.")
  })
}

test "one question covers the list, and is asked again if a name changes before the answer" {
  play(() => {
    voyage = empty_voyage()
    voyage.add("Main Watch", "Al al@example.com\nBo bo@example.com")
    for name in ["Al", "Bo"] { voyage.move(name, none) }
    tab = start_adding(voyage)
    enter(tab, "Mia al@example.com\nJo bo@example.com")
    expect open_question(tab).contains("al@example.com is Al's account, but you've entered Mia.")
    expect open_question(tab).contains("bo@example.com is Bo's account, but you've entered Jo.")

    voyage.rename("Bo", "Kit\nMarr")
    tab.click("Yes, add them")
    expect open_question(tab)
      .contains("bo@example.com is Kit Marr's account, but you've entered Jo.")
    expect voyage.crew().trainees.all(it => it.berth.watch_id is none)
    tab.click("Yes, add them")
    expect tab.texts(css(".watch .name")) == ["Jo", "Mia"]
  })
}

test "nobody is asked about a name for a book that's open" {
  play(() => {
    empty_voyage("Shut voyage").add("Fore Watch", "Zed zed@example.com")
    expect open_voyage_of_four().add("Fore Watch", "Kit zed@example.com") fails e
      and e.message == "The book is open, so the crew and their watches can't change."
      and e.code is none
  })
}

test "agreeing to a nickname doesn't rename the account, so it's asked about on each voyage" {
  play(() => {
    first = empty_voyage()
    first.add("Fore Watch", "Ann ann@example.com")
    asked = about("ann@example.com", "Ann", "Annie")
    empty_voyage("Second voyage").add("Fore Watch", "Annie ann@example.com", agreed: asked)
    expect first.officer.send(Server.people.list()).map(it => copy it.name).sorted()
      == ["Admin", "Ann"]

    third = empty_voyage("Third voyage")
    expect third.add("Fore Watch", "Annie ann@example.com") fails e
      and e.code == "other_name"
      and e.message == asked
    third.add("Fore Watch", "Ann ann@example.com")
    expect third.id_of("Ann") == first.id_of("Ann")
  })
}

// A hundred lines, with the longest names and nearly the longest addresses.
fn longest_list(letter: Str) -> Text {
  domain = "{"d".repeat(60)}.".repeat(3)
  lines = List.filled_by(100, n => {
    "{letter.repeat(98)}{n.zero_pad(2)} {"a".repeat(62)}{n.zero_pad(2)}@{domain}com"
  })

  lines.join("\n")
}

test "the longest list is asked about in full, and can be agreed to" {
  set_time_limit(2m)
  play(() => {
    empty_voyage().add("Fore Watch", longest_list("𠀀"))
    tab = start_adding(empty_voyage("Second voyage"))
    tab.paste(box, longest_list("𠀁"))
    tab.click("Add them")
    expect open_question(tab).split('@').list().size == 101
    tab.click("Yes, add them")
    expect tab.count(css(".watch .name")) == 100
  })
}

// ## Every kind of line

// What the address was before. If it has an account, that's called Ann under People.
table Past          | known_as: Text? {
  unknown           | none
  on_another_voyage | "Ann"
  renamed_elsewhere | "Ann"
  taken_off         | "Ann"
  renamed_and_off   | "Bo"
}

table Name | typed: Str  | reads_as: Str {
  ann      | "Ann"       | "Ann"
  loud_ann | "AN\u{ad}N" | "Ann"
  bo       | "Bo"        | "Bo"
}

// What the officer has said yes to.
type Answer = nothing | this_line | another_entry | another_old_name | another_account

// What follows it in the list.
type NextLine = nothing | agreed | not_agreed | refused

fn give_past(voyage: Sailing, address: Str, past: Past) {
  if past is :unknown { return }
  earlier = if past is :taken_off | :renamed_and_off { copy voyage } else { empty_voyage() }
  earlier.add("Main Watch", "Ann {address}")
  if earlier.id == voyage.id { earlier.move("Ann", none) }
  if past is :renamed_elsewhere | :renamed_and_off { earlier.rename("Ann", "Bo") }
}

fn about(address: Str, known_as: Str, entered: Str) -> Text {
  "{address} is {known_as}'s account, but you've entered {entered}."
}

fn agreed_to(answer: Answer, address: Str, known_as: Str, entered: Str) -> Text {
  match answer {
    :nothing => ""
    :this_line => about(address, known_as, entered)
    :another_entry => about(address, known_as, "Zed")
    :another_old_name => about(address, "Zed", entered)
    :another_account => about("z{address}", known_as, entered)
  }
}

fn try_list(address: Str, past: Past, name: Name, answer: Answer, next_line: NextLine) {
  voyage = empty_voyage()
  give_past(voyage, address, past)
  var list = "{name.typed}, {address}", agreed = "", questions = List<Text>()
  var needs_asking = next_line is :not_agreed
  if past.known_as is some(known_as) and known_as != name.reads_as {
    questions.push(about(address, known_as, name.typed))
    agreed = agreed_to(answer, address, known_as, name.typed)
    if answer is not :this_line { needs_asking = true }
  }

  if next_line is :agreed | :not_agreed {
    list.add("\nMia, cy@example.com")
    questions.push(about("cy@example.com", "Cy", "Mia"))
  }

  if next_line is :agreed { agreed.add("\n{about("cy@example.com", "Cy", "Mia")}") }
  if next_line is :refused { list.add("\n{name.typed}, twin@example.com") }

  before = voyage.crew()
  if next_line is :refused {
    expect voyage.add("Fore Watch", list, agreed: agreed) fails e
      and e.message.starts_with("Someone called")
  } else if needs_asking {
    expect voyage.add("Fore Watch", list, agreed: agreed) fails e
      and e.code == "other_name"
      and e.message == questions.join("\n")
  } else {
    voyage.add("Fore Watch", list, agreed: agreed)
    expect voyage.member(name.typed).email == address
    return
  }

  expect voyage.crew() == before
}

test "an account only comes aboard under another name if the officer agreed to just that" {
  set_time_limit(2m)
  (past, next_line) = (each(Past.all), each(NextLine.all))
  play(() => {
    empty_voyage().add("Fore Watch", "Cy cy@example.com")
    for name in Name.all {
      for answer in Answer.all {
        try_list("{name.name}-{answer.name}@example.com", past, name, answer, next_line)
      }
    }
  })
}
