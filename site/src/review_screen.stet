// An officer reads the notes, and approves each or sends it back.
import calls
import icons { Icon }
import widgets/dialog { Dialog }
import widgets/tabs
import ../../src/review { ReadNote, Tray }
import ./layout { DialogButtons }
import ./officer_layout { OfficerLayout }

table nothing_in(tray: Tray) -> Str {
  :waiting   => "Nothing is waiting. New notes appear here as they're written."
  :sent_back => "No note is back with its writer."
  :approved  => "No note has been approved yet."
}

view ReviewScreen(id: Text, edit tray: Tray = :waiting) at "/voyages/{id}/notes" in OfficerLayout {
  live notes = await Server.review.notes(id, @tray)

  <title>"Notes"</title>
  <hgroup>
    <h1>"Notes"</h1>
    <p>"Would you be glad to hear this read out about you? If not, send it back."</p>
  </hgroup>
  <tabs.Tabs
    id="trays"
    aria-label="Notes"
    items={Tray.all}
    selected={@tray}
    on.select={@tray = value}
  >
    view label(each_tray) { {each_tray.title} }
  </tabs.Tabs>
  <tabs.Panel id="trays">
    if @notes.is_empty() { <p class="empty">{nothing_in(@tray)}</p> }
    for note in @notes key "{note.about.id} {note.writer.id}" {
      <NoteCard voyage_id={id} note={note}/>
    }
  </tabs.Panel>
}

view NoteCard(voyage_id: Str, note: ReadNote) {
  live decision = calls.deciding_on(note)
  live title = "{note.writer.name}'s note for {note.about.name}"
  var is_advising = false

  <article class="card paper stack" aria-label={@title}>
    <h2>"For {note.about.name}" <small class="muted">{note.about.watch}</small></h2>
    <p class="words">{note.reading.text}</p>
    if note.reading.status is :sent_back(advice) {
      <p class="alert warning">"Sent back: “{advice}”"</p>
    }
    <div class="row">
      <p class="muted signature">"From {note.writer.name}, {note.writer.watch}"</p>
      if note.reading.status is not :sent_back(_) {
        <button aria-label="Send back {@title}" on.click={@is_advising = true}>
          <Icon name={icons.undo_2}/>
          "Send back"
        </button>
      }
      if note.reading.status is not :approved {
        <button
          class="primary"
          aria-label="Approve {@title}"
          on.click={await Server.review.approve(voyage_id, @decision.seen)}
        >
          <Icon name={icons.check}/>
          "Approve"
        </button>
      }
    </div>
  </article>
  if @is_advising {
    <Dialog aria-label="Send a note back" on.close={@is_advising = false}>
      <form
        on.submit={
          await Server.review.send_back(voyage_id, @decision.seen, form)
          @is_advising = false
        }
      >
        <h2>"Send it back to {note.writer.name}"</h2>
        <p class="words">{note.reading.text}</p>
        <label>
          "What should they change?"
          <textarea name="advice" rows="3" required autofocus></textarea>
        </label>
        <p class="muted">"{note.about.name} won't see this, or know that it happened."</p>
        <DialogButtons accept="Send it back" on.cancel={@is_advising = false}/>
      </form>
    </Dialog>
  }
}
