// Plays made-up voyages against the real server, and compares each step with a plain model of
// NOTES.md. The model shares no code with the server.
import server/scenarios
import ./main { play }
import ./pages
import ./progress
import ./review
import ./sailing { Sailing, ready_voyage }
import ./suggestions { suggested }

table Person | label: Str {
  ann        | "Ann"
  bo         | "Bo"
  cy         | "Cy"
  di         | "Di"
  ed         | "Ed"
}

table Watch | label: Str {
  fore      | "Fore Watch"
  main      | "Main Watch"
}

type Mark = waiting | approved | sent_back

type Step =
  | write(writer: Person, about: Person)
  | approve(writer: Person, about: Person)
  | send_back(writer: Person, about: Person)
  | move(person: Person, to: Watch?)
  | open

type Model {
  watches: Map<Person, Watch>,
  notes: Map<(Person, Person), Mark>,
  is_open: Bool = false,
}

// This is `ready_voyage`, whose pages have just enough, so that any step may tip one.
fn first_model() -> Model {
  var model = Model { watches: Map(), notes: Map() }
  pages: [(Person, Watch, [Person; 3])] = [
    (:ann, :fore, [:bo, :cy, :di]),
    (:bo, :fore, [:ann, :cy, :di]),
    (:cy, :fore, [:bo, :di, :ed]),
    (:di, :main, [:ann, :bo, :ed]),
    (:ed, :main, [:ann, :cy, :di]),
  ]

  for (about, watch, writers) in pages {
    model.watches[about] = watch
    for writer in writers { model.notes[(writer, about)] = :approved }
  }

  model
}

fn Model.aboard(self) -> List<Person> { Person.all.filter(it => @watches.has(it)) }

fn Model.writers(self, about: Person, marks: [Mark]) -> List<Person> {
  @aboard().filter(writer => @notes.get((writer, about)) is some(mark) and marks.has(mark))
}

fn Model.is_complete(self, about: Person) -> Bool {
  writers = @writers(about, [:approved])
  inside = writers.count(writer => @watches.get(writer) == @watches.get(about))
  writers.size >= 3 and 0 < inside < writers.size
}

fn Model.is_ready(self) -> Bool {
  not @aboard().is_empty() and @aboard().all(it => @is_complete(it))
}

// A step is skipped if there's no such note for the officer to decide on.
fn Model.mark_in_tray(self, writer: Person, about: Person) -> Mark? {
  if @watches.has(writer) and @watches.has(about) { @notes.get((writer, about)) } else { none }
}

// Returns the model after the step, or none if the step should be refused.
fn Model.after(self, step: Step) -> Model? {
  var next = copy self
  match step {
    :write(writer, about) => {
      if writer == about or not @watches.has(writer) or not @watches.has(about) { return none }
      if @is_open and @notes.get((writer, about)) == :approved { return none }
      next.notes[(writer, about)] = :waiting
    }
    :approve(writer, about) => next.notes[(writer, about)] = :approved
    :send_back(writer, about) => next.notes[(writer, about)] = :sent_back
    :move(person, to) => {
      if @is_open and @watches.get(person) != to { return none }
      if to is some(watch) {
        next.watches[person] = watch
      } else {
        _ = next.watches.swap_remove(person)
      }
    }
    :open => next.is_open = true
  }

  if next.is_open and not next.is_ready() { none } else { next }
}

table tray(mark: Mark?) -> review.Tray {
  some(:approved)  => :approved
  some(:sent_back) => :sent_back
  else             => :waiting
}

fn perform(voyage: Sailing, model: Model, step: Step, number: Int) {
  match step {
    :write(writer, about) => voyage.write(writer.label, about.label, "Note {number}")
    :approve(writer, about) => {
      seen = voyage.read(writer.label, about.label, tray(model.mark_in_tray(writer, about)))
      voyage.officer.send(Server.review.approve(voyage.id, seen))
    }
    :send_back(writer, about) =>
      voyage.send_back(writer.label, about.label, tray(model.mark_in_tray(writer, about)))
    :move(person, to) => voyage.move(person.label, to?.label)
    :open => voyage.open_book()
  }
}

fn check_trainee(voyage: Sailing, model: Model, person: Person) {
  page = voyage.trainee(person.label).send(Server.pages.mine(voyage.id))
  expect (page is not none) == model.is_open
  if page is some(shown) {
    signatures = shown.notes.map(note => copy note.writer.name)
    expect signatures == model.writers(person, [:approved]).map(writer => Text(writer.label))
  }

  unwritten =
    model.aboard().filter(about => about != person and not model.notes.has((person, about)))
  offered = suggested(voyage, person.label)
  expect offered.size == min(3, unwritten.size)
  counts = Map.of(unwritten, it => (Text(it.label), model.writers(it, [:waiting, :approved]).size))
  if offered.first() is some(first) { expect counts.get(first) == counts.values().min() }
}

test "the server does what a plain model does" (steps: [Step; 16]) with scenarios {
  set_time_limit(2m)
  play(() => {
    voyage = ready_voyage()
    var model = first_model()
    for number, step in steps {
      if step is :approve(writer, about) | :send_back(writer, about) {
        if model.mark_in_tray(writer, about) is none { continue }
      }

      expected = model.after(step)
      expect (perform(voyage, model, step, number) fails _) == (expected is none)
      if expected is some(next) { model = next }
      expect voyage.officer.send(Server.progress.of_book(voyage.id)).is_ready == model.is_ready()
    }

    for person in model.aboard() { check_trainee(voyage, model, person) }
  })
}
