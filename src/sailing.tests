// A voyage for scenes to start from.
import calls { Edit, ExportCall, Seen }
import test_tabs { BrowserTab }
import time
import server/members
import server/rules
import server/saved_state
import server/scenarios { TestClient, anonymous, as_user, checkpoint, kill, main_host, start }
import ../share/gaps { Gaps }
import ./account { mailed_code, signed_in }
import ./berths { Berth }
import ./book
import ./crew { Crew, CrewMember }
import ./gangway
import ./pages { Page }
import ./passes { Batch, Pass }
import ./people
import ./reset
import ./review { ReadNote, Tray }
import ./roles { Role }
import ./state { database, NoteText, UserName }
import ./voyages { Details }
import ./writing { OwnNote }

pub fn details(title: Str, arrives: Str = "2027-03-04") -> Details {
  day = time.Date.parse(arrives) else panic("that isn't a date")
  Details { title, ship: "Halcyon", port_name: "Falmouth", arrives: day }
}

// `clients` has each trainee, signed in, by name.
pub data Sailing { id: Text, officer: TestClient, clients: Map<Text, TestClient> = Map() }

// A voyage that has the usual three watches, and nobody in them.
pub fn empty_voyage(title: Str = "Biscay Crossing", started_by: TestClient? = none) -> Sailing {
  officer = started_by else signed_in("admin")
  Sailing { id: officer.send(Server.voyages.create(details(title))), officer }
}

// Ann, Bo and Cy are in Fore Watch, and Di and Ed are in Main Watch. Mizzen Watch is empty.
pub fn set_sail() -> Sailing {
  var voyage = empty_voyage()
  voyage.board("Fore Watch", ["Ann", "Bo", "Cy"])
  voyage.board("Main Watch", ["Di", "Ed"])
  voyage
}

// Adds trainees who have no account yet. Each then chooses a password and signs in.
pub fn Sailing.board(edit self, watch: Str, names: [Str]) {
  since = checkpoint()
  @add(watch, list_of(names))
  for name in names {
    anonymous().send(Server.reset.set_password(mailed_code(login_of(name), since), "a-password"))
    @clients[name] = signed_in(login_of(name))
  }
}

fn login_of(name: Str) -> Text { name.cut(' ').0.lower_ascii() }

fn list_of(names: [Str]) -> Text {
  names.map(name => "{name} {login_of(name)}@example.com").join("\n")
}

// Another voyage, with some of the same trainees in its Fore and Main watches. They stay signed in.
pub fn Sailing.sail_again(self, title: Str, fore: [Str], main: [Str] = []) -> Sailing {
  next = Sailing { ..empty_voyage(title), clients: @clients }
  next.add("Fore Watch", list_of(fore))
  if not main.is_empty() { next.add("Main Watch", list_of(main)) }
  next
}

// The same voyage, with someone else making the officer's calls.
pub fn Sailing.run_by(self, officer: TestClient) -> Sailing { Sailing { ..self, officer } }

pub fn Sailing.add(self, watch: Str, list: Str, agreed: Str = "") {
  @officer.send(Server.crew.add(@id, @watch_id(watch), list, agreed: agreed))
}

// Adds trainees who have no address.
pub fn Sailing.add_names(self, watch: Str, list: Str) {
  @officer.send(Server.crew.add(@id, @watch_id(watch), list, names_only: true))
}

pub fn Sailing.trainee(self, name: Str) -> TestClient {
  @clients.get(name) else panic("they haven't signed in")
}

pub fn Sailing.crew(self) -> Crew { @officer.send(Server.crew.list(@id)) }

pub fn Sailing.crew_screen(self) -> BrowserTab { @officer.open_tab("/voyages/{@id}/crew") }

pub fn Sailing.member(self, name: Str) -> CrewMember {
  copy (@crew().trainees.first_where(it => it.berth.name == name) else panic("no such trainee"))
}

pub fn Sailing.id_of(self, name: Str) -> Text { @member(name).id }

pub fn Sailing.watch_id(self, name: Str) -> Text {
  copy (@crew().watches.first_where(it => it.name == name) else panic("no such watch")).id
}

// With no watch, this takes them off the voyage.
pub fn Sailing.move(self, name: Str, watch: Str?) {
  CrewMember { id, berth, .. } = @member(name)
  moved = Berth { ..berth, watch_id: watch.map(it => @watch_id(it)) }
  _ = @officer.send(Server.crew.update(@id, id, Edit.of(berth, moved)))
}

pub fn Sailing.rename(self, name: Str, new_name: UserName) {
  CrewMember { id, berth, .. } = @member(name)
  _ = @officer.send(Server.crew.update(@id, id, Edit.of(berth, Berth { ..berth, name: new_name })))
}

// The call is made from the address that they have now, and can be sent later or by anyone.
pub fn Sailing.correction(self, name: Str, address: Str) -> ExportCall<Text> {
  CrewMember { id, email, .. } = @member(name)
  Server.crew.correct_address(@id, id, Edit.of(email, Text(address)))
}

pub fn Sailing.correct_address(self, name: Str, address: Str) {
  _ = @officer.send(@correction(name, address))
}

pub fn Sailing.set_disabled(self, name: Str, is_disabled: Bool) {
  @officer.send(Server.people.set_disabled(@id_of(name), is_disabled))
}

pub fn Sailing.set_role(self, name: Str, role: Role) {
  @officer.send(Server.people.set_role(@id_of(name), role))
}

// Earlier releases let an admin promote someone who was aboard a shut book, so a server's data may
// still have one. No export will do that, so this edits the data while the server is stopped.
pub fn Sailing.promote_as_of_old(self, name: Str, role: Role = :officer) {
  id = @id_of(name)
  kill()
  main_host().run_function(() => {
    with saved_state.Store = database.open_in("data", state.store_options) {
      database.change(rules.no_caller(), (_, tx) => {
        members.set_role(edit tx, id, role.rank(), members.allowed_by_app(), database)
      })

      database.close()
    }
  })

  start([])
}

pub fn Sailing.note(self, writer: Str, about: Str) -> OwnNote {
  @trainee(writer).send(Server.writing.note(@id, @id_of(about)))
}

// Writes a note, or changes it. With no text, it says who it's from and who it's about.
pub fn Sailing.write(self, writer: Str, about: Str, text: NoteText? = none) {
  change: Edit<NoteText?> = Edit.of(@note(writer, about).text, text else "{writer} thanks {about}.")
  _ = @trainee(writer).send(Server.writing.send(@id, @id_of(about), change))
}

pub fn Sailing.withdraw(self, writer: Str, about: Str) {
  seen = Seen.of(@note(writer, about).text)
  @trainee(writer).send(Server.writing.withdraw(@id, @id_of(about), seen))
}

// Has the officer read a note, for a decision to pass back.
pub fn Sailing.read(self, writer: Str, about: Str, tray: Tray = :waiting) -> Seen<ReadNote> {
  notes = @officer.send(Server.review.notes(@id, tray))
  found = notes.first_where(note => note.writer.name == writer and note.about.name == about)
  Seen.of(found else panic("that note isn't in that tray"))
}

pub fn Sailing.approve(self, writer: Str, about: Str) {
  @officer.send(Server.review.approve(@id, @read(writer, about)))
}

pub fn Sailing.send_back(
  self,
  writer: Str,
  about: Str,
  tray: Tray = :waiting,
  agreed: Gaps? = none,
) {
  @officer.send(
    Server.review.send_back(@id, @read(writer, about, tray), "Say more.", agreed: agreed)
  )
}

// Has each of them write about one trainee, and approves the notes.
pub fn Sailing.fill(self, about: Str, writers: [Str]) {
  for writer in writers {
    @write(writer, about)
    @approve(writer, about)
  }
}

// Gives each trainee who has signed in an approved note from all the others.
pub fn Sailing.fill_from_everyone(self, left_blank: [Text] = []) {
  everyone = @clients.keys()
  for about in everyone {
    if not left_blank.has(about) { @fill(about, everyone.filter(it => it != about)) }
  }
}

// Gives everyone but Ann just enough notes.
pub fn Sailing.fill_all_but_anns(self) {
  @fill("Bo", ["Ann", "Cy", "Di"])
  @fill("Cy", ["Bo", "Di", "Ed"])
  @fill("Di", ["Ann", "Bo", "Ed"])
  @fill("Ed", ["Ann", "Cy", "Di"])
}

// The crew of `set_sail`. The book is ready to open, but no page can spare a note. Ann's are from
// Bo, Cy and Di.
pub fn voyage_with_just_enough_notes() -> Sailing {
  voyage = set_sail()
  voyage.fill_all_but_anns()
  voyage.fill("Ann", ["Bo", "Cy", "Di"])
  voyage
}

// Ann and Bo are in Fore Watch, and Cy, Di and Ed are in Main Watch. Each has an approved note from
// all four shipmates, and the book is shut.
pub fn voyage_with_every_note() -> Sailing {
  var voyage = empty_voyage()
  voyage.board("Fore Watch", ["Ann", "Bo"])
  voyage.board("Main Watch", ["Cy", "Di", "Ed"])
  voyage.fill_from_everyone()
  voyage
}

pub fn Sailing.open_book(self) { @officer.send(Server.book.open(@id)) }

// Ann and Bo are in Fore Watch, and Di and Ed are in Main Watch. Each has a password, and has
// written about the other three.
pub fn open_voyage_of_four() -> Sailing {
  var voyage = empty_voyage()
  voyage.board("Fore Watch", ["Ann", "Bo"])
  voyage.board("Main Watch", ["Di", "Ed"])
  voyage.fill_from_everyone()
  voyage.open_book()
  voyage
}

pub fn Sailing.page_of(self, reader: TestClient) -> Page {
  reader.send(Server.pages.mine(@id)) else panic("the book is open")
}

// ## Boarding passes

// Ann and Bo are in Fore Watch, and have no address. Cy and Di are in Main Watch, and each has one.
// Nobody has a password.
pub fn voyage_at_sea() -> Sailing {
  voyage = empty_voyage()
  voyage.add("Main Watch", "Di di@example.com\nCy cy@example.com")
  voyage.add_names("Fore Watch", "Bo\nAnn")
  voyage
}

pub fn Sailing.pass_for(self, name: Str, may_end_password: Bool = false) -> Pass {
  copy @officer.send(Server.passes.make_one(@id, @id_of(name), may_end_password)).passes[0]
}

pub fn Sailing.passes_for_all(self, replaces_working: Bool = false) -> Batch {
  @officer.send(Server.passes.make_all(@id, replaces_working))
}

// The same four have each used a pass and written about the other three, and the book is open.
pub fn open_voyage_at_sea() -> Sailing {
  var voyage = voyage_at_sea()
  for pass in voyage.passes_for_all().passes {
    voyage.clients[pass.trainee.name] = board_with(pass.code)
  }

  voyage.fill_from_everyone()
  voyage.open_book()
  voyage
}

// Uses a pass, and returns the client that it signs in.
pub fn board_with(code: Str, password: Str = "a-password") -> TestClient {
  as_user("holder").with_login(anonymous().post_call(Server.gangway.board(code, password)))
}

pub const bad_code = "That code doesn't work. Check it, or ask an officer for a new pass. If you've already chosen a password, sign in with that."

// This uses the pass up. Every refusal has to be the same.
pub fn pass_works(code: Str) -> Bool {
  anonymous().send(Server.gangway.board(code, "a-password")) catch e {
    expect e.message == bad_code and e.kind is :invalid and e.field == "code" and e.code is none
    return false
  }

  true
}
