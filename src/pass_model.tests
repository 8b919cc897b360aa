// Plays made-up histories of two trainees' accounts against the real server, and compares each step
// with a plain model of the rules for boarding passes. The model shares no code with the server.
import server/scenarios { checkpoint, day, kill, move_clock, start, wait }
import ./account { code_in, link_works, signed_in }
import ./crew
import ./main { play_at_sea, with_mail }
import ./pass_records
import ./sailing { Sailing, board_with, empty_voyage, pass_works }

table Person | label: Str {
  ann        | "Ann"
  cy         | "Cy"
}

type Step =
  | make_pass(agrees: Bool)
  | make_for_everyone(replaces: Bool)
  | use_pass
  | use_link
  | invite_again
  | correct_address
  | set_disabled(Bool)
  | set_officer(Bool)
  | set_aboard(Bool)
  | restart_in_16_days

// `pass` and `link` are the codes that should work, and `record` says which passes ended a
// password.
type Account {
  has_address: Bool,
  is_aboard: Bool = true,
  is_disabled: Bool = false,
  is_officer: Bool = false,
  has_password: Bool = false,
  had_password: Bool = false,
  pass: Text? = none,
  pass_age_in_days: Int = 0,
  link: Text? = none,
  record: List<Bool> = [],
}

fn Account.may_have_pass(self) -> Bool { @is_aboard and not @is_disabled and not @is_officer }

fn Account.allows(self, step: Step, has_mail: Bool) -> Bool {
  is_trainee = not @is_disabled and not @is_officer
  match step {
    :make_pass(agrees) => @may_have_pass() and (agrees or not @has_password)
    :invite_again => has_mail and @has_address and is_trainee and not @has_password
    :correct_address => is_trainee and not @had_password
    :set_officer(true) => @has_address and not @is_aboard
    :set_aboard(true) => not @is_officer
    else => true
  }
}

fn Account.end_codes(edit self) {
  @pass = none
  @link = none
}

fn Account.take_pass(edit self, code: Str) {
  @record.push(@has_password)
  @has_password = false
  @link = none
  @pass = Text(code)
  @pass_age_in_days = 0
}

fn Account.choose_password(edit self) {
  @end_codes()
  @has_password = true
  @had_password = true
}

// `passes` and `links` have every code that was ever given out.
type History {
  voyage: Sailing,
  has_mail: Bool,
  accounts: [Account; 2] = [Account { has_address: false }, Account { has_address: true }],
  passes: Set<Text> = Set(),
  links: Set<Text> = Set(),
  corrections: Int = 0,
}

// Makes the call, and then brings the model up to date.
fn History.perform(edit self, person: Person, step: Step) {
  (member, at) = (@voyage.member(person.label), Int(person))
  match step {
    :make_pass(agrees) =>
      @accounts[at].take_pass(@voyage.pass_for(person.label, may_end_password: agrees).code)
    :make_for_everyone(replaces) => {
      due = Person.all.filter(it => {
        model = @accounts[Int(it)]
        model.is_aboard and not model.has_password and (replaces or model.pass is none)
      })

      served = due.filter(it => @accounts[Int(it)].may_have_pass())
      batch = @voyage.passes_for_all(replaces_working: replaces)
      expect batch.passes.map(it => copy it.trainee.name) == served.map(it => Text(it.label))
      expect batch.skipped.size == due.size - served.size
      for i, holder in served { @accounts[Int(holder)].take_pass(batch.passes[i].code) }
    }
    :use_pass => {
      code = copy @accounts[at].pass else return
      expect board_with(code).send(Server.account.me()).name == person.label
      @accounts[at].choose_password()
    }
    :use_link => {
      code = copy @accounts[at].link else return
      expect link_works(code)
      @accounts[at].choose_password()
    }
    :invite_again => {
      @voyage.officer.send(Server.crew.invite_again(@voyage.id, member.id))
      @accounts[at].end_codes()
    }
    :correct_address => {
      @corrections += 1
      @voyage.correct_address(person.label, "box{@corrections}@example.com")
      @accounts[at].has_address = true
      @accounts[at].end_codes()
    }
    :set_disabled(is_disabled) => {
      @voyage.set_disabled(person.label, is_disabled)
      @accounts[at].is_disabled = is_disabled
      if is_disabled { @accounts[at].end_codes() }
    }
    :set_officer(is_officer) => {
      @voyage.set_role(person.label, if is_officer { :officer } else { :trainee })
      @accounts[at].is_officer = is_officer
      if is_officer { @accounts[at].pass = none }
    }
    :set_aboard(is_aboard) => {
      @voyage.move(person.label, if is_aboard { "Fore Watch" } else { none })
      @accounts[at].is_aboard = is_aboard
    }
    :restart_in_16_days => {
      kill()
      move_clock(day * 16)
      start([])
      @voyage.officer = signed_in("admin")
      for edit model in @accounts {
        model.link = none  // An invitation lasts a week.
        model.pass_age_in_days += 16
        if model.pass_age_in_days > 30 { model.pass = none }
      }
    }
  }
}

fn History.play(edit self, person: Person, step: Step) {
  (since, is_allowed) = (checkpoint(), @accounts[Int(person)].allows(step, @has_mail))
  if is_allowed {
    @perform(person, step)
  } else {
    expect @perform(person, step) fails e and e.kind is :invalid | :forbidden | :not_found
  }

  wait(2s)
  mails = since.outgoing_calls("MAIL")
  expect mails.is_empty() != (is_allowed and @has_mail and step is :invite_again | :correct_address)
  for mail in mails { @accounts[Int(person)].link = code_in(mail) }
}

fn History.check(edit self) {
  for person in Person.all {
    (model, shown) = (copy @accounts[Int(person)], @voyage.member(person.label))
    if model.pass is some(code) { @passes.add(code) }
    if model.link is some(code) { @links.add(code) }
    expect shown.has_pass == (model.pass is not none)
    expect shown.password == match (model.has_password, model.had_password) {
      (true, _) => :chosen
      (false, true) => :ended
      (false, false) => :never_chosen
    }

    listed = @voyage.officer.send(Server.pass_records.of_trainee(@voyage.id, shown.id))
    expect listed.map(it => it.ended_password) == model.record
  }

  for code in @passes {
    expect @accounts.any(it => it.pass == code) or not pass_works(code)
  }

  for code in @links {
    expect @accounts.any(it => it.link == code) or not link_works(code)
  }
}

test "passes and links work just when a plain model says that they do" (
  has_mail: Bool,
  steps: [(Person, Step); 32],
) with scenarios {
  set_time_limit(5m)
  play_at_sea(() => {
    voyage = empty_voyage()
    voyage.add_names("Fore Watch", "Ann")
    voyage.add("Fore Watch", "Cy cy@example.com")

    // With no settings at all, a test's server would print the link for Invite again.
    start(if has_mail { with_mail() } else { ["SITE_URL=https://ship.example"] })
    var history = History { voyage, has_mail }
    first: List<(Person, Step)> = [(:ann, :make_for_everyone(false))]
    last: List<(Person, Step)> = [(:ann, :use_pass), (:cy, :use_pass)]
    for (person, step) in first + steps[..] + last {
      history.play(person, step)
      history.check()
    }
  })
}
