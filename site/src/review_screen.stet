// An officer reads the notes, and approves each or sends it back.
import calls
import icons { Icon }
import router
import widgets/dialog { Dialog }
import widgets/tabs
import ../../share/gaps { Gaps }
import ../../src/review { Advice, ReadNote, Tray }
import ../../src/voyages
import ./layout { DialogButtons }
import ./officer_layout { OfficerLayout }

table nothing_in(tray: Tray) -> Str {
  :waiting   => "Nothing is waiting. New notes appear here as they're written."
  :sent_back => "No note is back with its writer."
  :approved  => "No note has been approved yet."
}

// `tray` isn't an `edit` parameter, which would change before its notes had come.
view ReviewScreen(id: Text, tray: Tray = :waiting) at "/voyages/{id}/notes" in OfficerLayout {
  live heading = await Server.voyages.heading(id)
  live notes = await Server.review.notes(id, tray)

  <title>"Notes"</title>
  <hgroup>
    <h1>"Notes"</h1>
    <p>"Would you be glad to hear this read out about you? If not, send it back."</p>
  </hgroup>
  <tabs.Tabs
    id="trays"
    aria-label="Notes"
    items={Tray.all}
    selected={tray}
    on.select={router.replace("/voyages/{id}/notes?tray={value.name}")}
  >
    view label(each_tray) { {each_tray.title} }
  </tabs.Tabs>
  <tabs.Panel id="trays">
    <Cards key={tray} voyage_id={id} notes={@notes} is_book_open={@heading.is_open}/>
    if @notes.is_empty() { <p class="empty">{nothing_in(tray)}</p> }
  </tabs.Panel>
}

// No card moves or changes its words while the tray is on the screen, or a press that was aimed at
// one note could approve another, unread. So new words get a card at the end, and a note that
// leaves the tray keeps its place.
view Cards(voyage_id: Str, notes: [ReadNote], is_book_open: Bool) {
  var cards = Set.of(notes)
  live in_tray = Set.of(notes)

  task add_arrivals {
    restart on @in_tray

    for note in notes { @cards.add(note) }
  }

  for place, note in @cards key place {
    <NoteCard
      voyage_id={voyage_id}
      note={note}
      is_in_tray={@in_tray.has(note)}
      is_book_open={is_book_open}
    />
  }
}

fn agrees_to_leave_short(name: Str, gaps: Gaps) -> Bool {
  await dialog.confirm(
    "Leave {name}'s page short?",
    detail: "{name}'s page will {shortfall(gaps)}.",
    accept: "Leave it short",
    is_destructive: true,
  )
}

fn shortfall(gaps: Gaps) -> Text {
  if gaps.own_watch and gaps.other_watch { return "have no notes at all" }
  var parts = List<Text>()
  if gaps.notes > 0 {
    parts.push("be {if gaps.notes == 1 { "one note" } else { "two notes" }} short")
  }

  if gaps.own_watch { parts.push("lack a note from their own watch") }
  if gaps.other_watch { parts.push("lack a note from another watch") }
  parts.join(", and ")
}

view NoteCard(voyage_id: Str, note: ReadNote, is_in_tray: Bool, is_book_open: Bool) {
  live decision = calls.deciding_on(note)
  live title = "{note.writer.name}'s note for {note.about.name}"
  var is_advising = false
  var decided: Tray? = none

  // Its writer or another officer can bring the same note back.
  task forget_decision {
    run while is_in_tray

    @decided = none
  }

  fn send_back(advice: Advice) {
    lack = await Server.review.shortfall(voyage_id, note.about.id, note.writer.id)
    if lack is some(gaps) and not await agrees_to_leave_short(note.about.name, gaps) { return }
    await Server.review.send_back(voyage_id, @decision.seen, advice, agreed: lack)
    @decided = :sent_back
    @is_advising = false
  }

  <article class="card paper stack" class.gone={not is_in_tray} aria-label={@title}>
    <h2>"For {note.about.name}" <small class="muted">{note.about.watch}</small></h2>
    <p class="words">{note.reading.text}</p>
    if note.reading.status is :sent_back(advice) {
      <p class="alert warning">"Sent back: “{advice}”"</p>
    }
    <div class="row">
      <p class="muted signature">"From {note.writer.name}, {note.writer.watch}"</p>
      <div class="row end choices">
        if note.reading.status is not :sent_back(_) {
          <button
            aria-label="Send back {@title}"
            disabled={not is_in_tray}
            on.click={@is_advising = true}
          >
            <Icon name={icons.undo_2}/>
            "Send back"
          </button>
        }
        if note.reading.status is not :approved {
          <button
            class="primary"
            aria-label="Approve {@title}"
            disabled={not is_in_tray}
            on.click={
              await Server.review.approve(voyage_id, @decision.seen)
              @decided = :approved
            }
          >
            <Icon name={icons.check}/>
            "Approve"
          </button>
        }
        if not is_in_tray {
          <span class="badge" class.success={@decided == :approved}>
            {@decided?.title else "No longer in this tray"}
          </span>
        }
      </div>
    </div>
  </article>
  if @is_advising {
    <Dialog aria-label="Send a note back" on.close={@is_advising = false}>
      <form on.submit={await send_back(form)}>
        <h2>"Send it back to {note.writer.name}"</h2>
        <p class="words">{note.reading.text}</p>
        if not is_in_tray {
          <p class="alert warning" role="status">
            "This note is no longer in the tray. If its words have changed, they're at the end."
          </p>
        }
        <label>
          "What should they change?"
          <textarea name="advice" rows="3" required autofocus></textarea>
        </label>
        <p class="muted">
          if is_book_open and note.reading.status is :approved {
            "{note.about.name} may have read this note already, and will see that it has gone."
          } else {
            "{note.about.name} won't see this, or know that it happened."
          }
        </p>
        <DialogButtons accept="Send it back" on.cancel={@is_advising = false}/>
      </form>
    </Dialog>
  }
}
