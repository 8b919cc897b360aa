// A trainee writes their note about one shipmate.
import calls
import editing { Draft }
import icons { Icon }
import router
import widgets/dialog
import widgets/toasts
import ../../src/writing { OwnNote }
import ./note_parts { StatusBadge }
import ./trainee_layout { TraineeLayout }

// These are for someone who hardly knows the shipmate that they've been sent to.
const prompts: List<Text> = [
  "When did they make a hard watch easier?",
  "What can they do now that they couldn't on the first day?",
  "Which job did they do that nobody thanked them for?",
  "When did they make you laugh, or feel at home?",
  "What would the ship have missed without them?",
]

view NoteScreen(id: Text, about_id: Text) at "/aboard/{id}/about/{about_id}" in TraineeLayout {
  live note = await Server.writing.note(id, about_id)

  <title>"A note for {@note.about.name}"</title>
  <header>
    <hgroup>
      <h1>"A note for {@note.about.name}"</h1>
      <p>"An officer reads it first. Then it goes on their page, signed with your name."</p>
    </hgroup>
    if @note.status is some(status) { <StatusBadge status={status}/> }
  </header>
  if @note.status is some(:sent_back(advice)) {
    <p class="alert warning">"An officer sent this back: “{advice}”"</p>
  }
  if @note.is_in_open_book {
    <p class="card paper words">{@note.text else ""}</p>
    <p class="muted">"The book is open, and this note now belongs to {@note.about.name}."</p>
  } else {
    <div class="columns">
      <div class="wide"><NoteForm voyage_id={id} note={@note}/></div>
      <Prompts/>
    </div>
  }
}

view Prompts() {
  <aside class="stack">
    <h2>"Stuck for words?"</h2>
    <p class="muted">"One real moment means more than “you were great”."</p>
    <ul>
      for prompt in prompts { <li>{prompt}</li> }
    </ul>
  </aside>
}

view NoteForm(voyage_id: Str, note: OwnNote) {
  var draft = Draft.of(note.text)
  live decision = calls.deciding_on(note.text)
  live length = @draft.text().char_count()

  fn withdraw() {
    question = "Withdraw your note for {note.about.name}?"
    if await dialog.confirm(question, accept: "Withdraw it", is_destructive: true) {
      await Server.writing.withdraw(voyage_id, note.about.id, @decision.seen)
      router.push("/aboard/{voyage_id}")
    }
  }

  <form
    class="card paper"
    edits={edit @draft}
    key={note.about.id}
    on.submit={
      await Server.writing.send(voyage_id, note.about.id, form)
      toasts.show("Your note for {note.about.name} is sent. Thank you!", kind: :success)
      router.push("/aboard/{voyage_id}")
    }
  >
    <label for="words" class="words">"Dear {note.about.name},"</label>
    <textarea id="words" class="words" value={edit @draft} rows="8" required autofocus></textarea>
    <small class="muted count" class.danger={@length > 1_000}>
      "{@length.with_commas()} of 1,000"
    </small>
    if note.status == :approved {
      <p class="muted">"If you change it, an officer will have to approve it again."</p>
    }
    <footer>
      if note.status is not none {
        <button type="button" class="ghost danger" on.click={await withdraw()}>"Withdraw"</button>
      }
      <button type="button" on.click={router.push("/aboard/{voyage_id}")}>"Cancel"</button>
      <button class="primary"><Icon name={icons.send}/>"Send"</button>
    </footer>
  </form>
}
