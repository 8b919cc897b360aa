// Plays made-up voyages against the real server, and compares each step with a plain model of
// NOTES.md. The model shares no code with the server. The same five trainees are aboard two
// voyages, in different watches, so anything that crosses from one to the other shows.
import calls { Edit, Seen }
import server/scenarios
import ../share/gaps { Gaps }
import ./main { play }
import ./pages
import ./progress
import ./review
import ./roles { Role }
import ./sailing { Sailing, empty_voyage, set_sail }
import ./state { NoteText }
import ./suggestions { further_notes }
import ./writing
import ./access
import ./voyages

table Person | label: Str {
  ann        | "Ann"
  bo         | "Bo"
  cy         | "Cy"
  di         | "Di"
  ed         | "Ed"
}

table Watch | label: Str {
  fore      | "Fore Watch"
  main      | "Main Watch"
}

type Mark = waiting | approved | sent_back

type Step =
  | write(writer: Person, about: Person)
  | send_again(writer: Person, about: Person)
  | withdraw(writer: Person, about: Person)
  | approve(writer: Person, about: Person)
  | send_back(writer: Person, about: Person, agrees_to_short_page: Bool)
  | move(person: Person, to: Watch?)
  | set_role(person: Person, role: Role)
  | open

// ## The model of one voyage

data ModelNote { text: NoteText, mark: Mark }

type Model {
  watches: Map<Person, Watch>,
  notes: Map<(Person, Person), ModelNote> = Map(),  // by writer, and whom it's about
  is_open: Bool = false,
  roles: Map<Person, Role> = Map(),  // Both voyages' models have the same.
}

fn Model.aboard(self) -> List<Person> { Person.all.filter(it => @watches.has(it)) }

fn Model.mark(self, writer: Person, about: Person) -> Mark? { @notes.get((writer, about))?.mark }

fn Model.text(self, writer: Person, about: Person) -> NoteText? {
  @notes.get((writer, about))?.text
}

fn Model.writers(self, about: Person, marks: [Mark]) -> List<Person> {
  @aboard().filter(writer => @mark(writer, about) is some(mark) and marks.has(mark))
}

fn Model.is_complete(self, about: Person, marks: [Mark] = [:approved]) -> Bool {
  writers = @writers(about, marks)
  inside = writers.count(writer => @watches.get(writer) == @watches.get(about))
  writers.size >= 3 and 0 < inside < writers.size
}

// What the officer has to agree to, before they send this note back.
fn Model.shortfall(self, writer: Person, about: Person) -> Gaps? {
  if not @is_open or @mark(writer, about) != :approved { return none }
  var next = copy self
  next.set_mark(writer, about, :sent_back)
  if next.is_complete(about) { return none }
  rest = next.writers(about, [:approved])
  inside = rest.count(it => @watches.get(it) == @watches.get(about))
  Gaps { notes: 3 - min(3, rest.size), own_watch: inside == 0, other_watch: inside == rest.size }
}

fn Model.is_ready(self) -> Bool {
  not @aboard().is_empty() and @aboard().all(it => @is_complete(it))
}

fn Model.are_shipmates(self, one: Person, other: Person) -> Bool {
  one != other and @watches.has(one) and @watches.has(other)
}

fn Model.pages_left(self, reader: Person) -> Int? {
  shipmates = Person.all.filter(it => @are_shipmates(reader, it))
  if @is_open or shipmates.is_empty() { return none }
  shipmates.count(it => not @is_complete(it, marks: [:waiting, :approved]))
}

// Those who follow the first suggestion are offered from the least of these.
fn Model.rank(self, writer: Person, about: Person) -> (Bool, Int) {
  writers = @writers(about, [:waiting, :approved])
  (@needs(about, writers + [writer]) >= @needs(about, writers), writers.size)
}

fn Model.needs(self, about: Person, writers: [Person]) -> Int {
  inside = writers.count(it => @watches.get(it) == @watches.get(about))
  further_notes(inside, writers.size - inside)
}

fn Model.may_change(self, writer: Person, about: Person) -> Bool {
  @are_shipmates(writer, about) and not (@is_open and @mark(writer, about) == :approved)
}

// An officer can only decide on a note that's in one of their trays.
fn Model.can_try(self, step: Step) -> Bool {
  step is not (:approve(writer, about) | :send_back(writer, about, _))
    or (@are_shipmates(writer, about) and @notes.has((writer, about)))
}

fn Model.is_in_shut_book(self, person: Person) -> Bool { @watches.has(person) and not @is_open }

table height(role: Role?) -> Int {
  some(:admin)   => 2
  some(:officer) => 1
  else           => 0
}

// Returns the model after the step, or none if the step should be refused. `other` is the model of
// the other voyage.
fn Model.after(self, other: Model, step: Step, new_text: NoteText) -> Model? {
  var next = copy self
  match step {
    :write(writer, about) => {
      if not @may_change(writer, about) { return none }
      next.notes[(writer, about)] = ModelNote { text: new_text, mark: :waiting }
    }
    :send_again(writer, about) => {
      if not @may_change(writer, about) or not @notes.has((writer, about)) { return none }
      if @mark(writer, about) == :sent_back { next.set_mark(writer, about, :waiting) }
    }
    :withdraw(writer, about) => {
      if not @may_change(writer, about) { return none }
      _ = next.notes.swap_remove((writer, about))
    }
    :approve(writer, about) => next.set_mark(writer, about, :approved)
    :send_back(writer, about, agrees) => {
      if @shortfall(writer, about) is not none and not agrees { return none }
      next.set_mark(writer, about, :sent_back)
    }
    :move(person, to) => {
      if @is_open and @watches.get(person) != to { return none }
      if to is some(watch) {
        if not @watches.has(person) and height(@roles.get(person)) > 0 { return none }
        next.watches[person] = watch
      } else {
        _ = next.watches.swap_remove(person)
      }
    }
    :set_role(person, role) => {
      is_raised = height(role) > height(@roles.get(person))
      if is_raised and (@is_in_shut_book(person) or other.is_in_shut_book(person)) { return none }
      next.roles[person] = role  // They're still a trainee on both voyages.
    }
    :open => {
      if not @is_open and not @is_ready() { return none }
      next.is_open = true
    }
  }

  next
}

fn Model.set_mark(edit self, writer: Person, about: Person, mark: Mark) {
  edit note = @notes.get((writer, about)) else panic("there's no such note")
  note.mark = mark
}

// ## The server beside it

// A voyage on the server, and its model. `ids` has each trainee's id.
type Pair { voyage: Sailing, ids: Map<Person, Text>, model: Model, steps_taken: Int = 0 }

fn Pair.new(take voyage: Sailing, fore_watch: [Person]) -> Pair {
  ids = Map.of(Person.all, it => (it, voyage.id_of(it.label)))
  watches = Map.of(Person.all, it => (it, if fore_watch.has(it) { Watch.fore } else { Watch.main }))
  Pair { voyage, ids, model: Model { watches } }
}

fn Pair.id(self, person: Person) -> Text { @ids.get(person) else panic("everyone has an id") }

table tray(mark: Mark?) -> review.Tray {
  some(:approved)  => :approved
  some(:sent_back) => :sent_back
  else             => :waiting
}

// What a writer has seen comes from the model, so that it's the mutation that has to refuse them.
fn Pair.send(self, writer: Person, about: Person, text: NoteText?) {
  change = Edit.of(@model.text(writer, about), text)
  _ = @voyage.trainee(writer.label).send(Server.writing.send(@voyage.id, @id(about), change))
}

fn Pair.perform(self, step: Step, new_text: NoteText) {
  match step {
    :write(writer, about) => @send(writer, about, new_text)
    :send_again(writer, about) => @send(writer, about, @model.text(writer, about))
    :withdraw(writer, about) => {
      seen = Seen.of(@model.text(writer, about))
      @voyage.trainee(writer.label).send(Server.writing.withdraw(@voyage.id, @id(about), seen))
    }
    :approve(writer, about) => {
      seen = @voyage.read(writer.label, about.label, tray(@model.mark(writer, about)))
      @voyage.officer.send(Server.review.approve(@voyage.id, seen))
    }
    :send_back(writer, about, agrees) => {
      told = @voyage.officer.send(Server.review.shortfall(@voyage.id, @id(about), @id(writer)))
      expect told == @model.shortfall(writer, about)
      agreed = if agrees { told } else { none }
      @voyage.send_back(
        writer.label,
        about.label,
        tray: tray(@model.mark(writer, about)),
        agreed: agreed,
      )
    }
    :move(person, to) => @voyage.move(person.label, to?.label)
    :set_role(person, role) => @voyage.set_role(person.label, role)
    :open => @voyage.open_book()
  }
}

fn Pair.play(edit self, other: Model, step: Step) {
  if not @model.can_try(step) { return }
  @steps_taken += 1
  new_text = NoteText.of("Note {@steps_taken} of {@voyage.id}") else panic("that's a fair note")
  if @model.after(other, step, new_text) is some(next) {
    @perform(step, new_text)
    @model = next
  } else {
    // A 500 would mean that only `State.rules` had stopped it.
    expect @perform(step, new_text) fails e and e.kind is :invalid | :forbidden | :not_found
  }
}

fn Pair.check_progress(self) {
  shown = @voyage.officer.send(Server.progress.of_book(@voyage.id))
  expect shown.is_ready == @model.is_ready() and shown.pages.size == @model.aboard().size
  for person in @model.aboard() {
    page =
      shown.pages.first_where(it => it.trainee.id == @id(person)) else panic("they have no row")
    expect page.gaps.is_empty() == @model.is_complete(person)
    expect page.approved == @model.writers(person, [:approved]).size
    expect page.waiting == @model.writers(person, [:waiting]).size
  }
}

fn Pair.check_page(self, person: Person) {
  page = @voyage.trainee(person.label).send(Server.pages.mine(@voyage.id))
  expect (page is not none) == @model.is_open
  if page is some(shown) {
    expect shown.notes.map(note => (copy note.writer.name, copy note.text))
      == @model.writers(person, [:approved])
        .map(writer => (Text(writer.label), Text(@model.text(writer, person) else "")))
  }
}

table mark_of(status: access.Status?) -> Mark? {
  some(:waiting)      => :waiting
  some(:approved)     => :approved
  some(:sent_back(_)) => :sent_back
  none                => none
}

fn Pair.check_desk(self, person: Person) {
  desk = @voyage.trainee(person.label).send(Server.writing.desk(@voyage.id))
  shipmates = @model.aboard().filter(it => it != person)
  expect desk.entries
      .sorted_by(it => copy it.shipmate.name)
      .map(it => (copy it.shipmate.id, mark_of(it.status)))
    == shipmates.map(it => (@id(it), @model.mark(person, it)))

  unwritten = shipmates.filter(about => not @model.notes.has((person, about)))
  counts = Map.of(unwritten, it => (@id(it), @model.writers(it, [:waiting, :approved]).size))
  offered = desk.suggested.map(it => copy it.id)
  expect offered.size == min(3, unwritten.size) and Set.of(offered).size == offered.size
  expect offered.all(id => counts.has(id))
  first = offered.first() else return
  expect counts.get(first) == counts.values().min()

  ranks = Map.of(unwritten.filter(it => @id(it) != first), it => (@id(it), @model.rank(person, it)))
  expect offered[1..].filter_map(id => ranks.get(id)) == ranks.values().sorted()[..offered.size - 1]
}

fn Pair.check_pages_left(self) {
  for person in @model.aboard() {
    desk = @voyage.trainee(person.label).send(Server.writing.desk(@voyage.id))
    expect desk.pages_left == @model.pages_left(person)
  }
}

fn Pair.check_trainees(self) {
  for person in Person.all {
    client = @voyage.trainee(person.label)
    is_listed = client.send(Server.voyages.list()).any(it => it.id == @voyage.id)
    expect is_listed == @model.watches.has(person)
    if is_listed {
      @check_page(person)
      @check_desk(person)
    } else {
      expect client.send(Server.pages.mine(@voyage.id)) fails e and e.kind is :not_found
    }
  }
}

// ## The test

// Made-up steps would seldom fill a book by themselves.
type Start = blank | one_approval_short | ready | open_with_spare_notes | open_with_short_pages

// These are just enough on either voyage, so that any step may tip a page.
const just_enough: [(Person, [Person; 3])] = [
  (:ann, [:bo, :cy, :di]),
  (:bo, [:ann, :cy, :di]),
  (:cy, [:bo, :di, :ed]),
  (:di, [:ann, :bo, :ed]),
  (:ed, [:ann, :cy, :di]),
]

fn steps_to(start: Start) -> List<Step> {
  var steps = List<Step>()
  if start is :blank { return steps }
  for (about, writers) in just_enough {
    for writer in writers {
      steps.extend([:write(writer, about), :approve(writer, about)])
    }
  }

  if start is :one_approval_short { _ = steps.pop() }
  if start is :open_with_spare_notes {
    steps.extend([:write(:ed, :ann), :approve(:ed, :ann), :write(:ed, :bo), :approve(:ed, :bo)])
    steps.extend([:write(:ann, :cy), :open])
  }

  if start is :open_with_short_pages {
    steps.extend([:open, :send_back(:ed, :di, true), :send_back(:bo, :cy, true)])
  }

  steps
}

fn two_voyages() -> [Pair; 2] {
  first = set_sail()
  second = first.sail_again("Second voyage", ["Ann", "Di"], main: ["Bo", "Cy", "Ed"])
  [Pair(first, [:ann, :bo, :cy]), Pair(second, [:ann, :di])]
}

type Which = first | second

fn play_on(edit pairs: [Pair; 2], index: Int, step: Step) {
  other = copy pairs[1 - index].model
  pairs[index].play(other, step)
  pairs[1 - index].model.roles = pairs[index].model.roles
}

test "the server does what a plain model does" (
  starts: [Start; 2],
  already_promoted: [Person?; 2],
  steps: [(Which, Step); 32],
) with scenarios {
  set_time_limit(5m)
  play(() => {
    var pairs = two_voyages()
    for i, start in starts {
      for step in steps_to(start) { play_on(edit pairs, i, step) }
    }

    for person in already_promoted.filter_map(it => it) {
      pairs[0].voyage.promote_as_of_old(person.label)
      for edit pair in pairs { pair.model.roles[person] = :officer }
    }

    for (which, step) in steps {
      play_on(edit pairs, Int(which), step)
      for pair in pairs {
        pair.check_progress()
        pair.check_pages_left()
      }
    }

    for pair in pairs { pair.check_trainees() }
  })
}
