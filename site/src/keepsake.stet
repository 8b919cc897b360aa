// A trainee's page, as they read it and as it's printed.
import icons { Icon }
import locale
import ../../src/pages { Page }
import ../../src/voyages { Details }
import ./signal_flags { SignalFlags }

pub view Keepsake(page: Page, details: Details, is_book_open: Bool) {
  <article class="keepsake paper">
    <div class="dedication">
      <SignalFlags word={page.trainee.name.cut(' ').0}/>
      <p class="eyebrow">"Kind words for"</p>
      <h1>{page.trainee.name}</h1>
      <p class="muted">"{page.trainee.watch} · {details.ship} · {details.title}"</p>
    </div>
    if page.notes.is_empty() {
      <p class="empty">
        if is_book_open {
          "Your shipmates are still writing your page."
        } else {
          "No note has been approved for this page yet."
        }
      </p>
    }
    for note in page.notes key note.writer.id {
      <figure>
        <blockquote class="words">{note.text}</blockquote>
        <figcaption><strong>{note.writer.name}</strong> ", {note.writer.watch}"</figcaption>
      </figure>
    }
    <div class="colophon muted">
      <Icon name={icons.anchor}/>
      <p>"{details.port_name}, {locale.date(details.arrives, :long)}"</p>
    </div>
  </article>
}

pub view PrintButton(label: Str) {
  <button on.click={Window.print()}><Icon name={icons.printer}/>{label}</button>
}
