// A trainee's first screen: whom to write about next, and what's become of their notes so far.
import avatar { Avatar }
import icons { Icon }
import ../../src/roster { Shipmate }
import ../../src/writing { Entry }
import ./note_parts { StatusBadge }
import ./signal_flags { SignalFlags }
import ./trainee_layout { TraineeLayout }

view DeskScreen(id: Text) at "/aboard/{id}" in TraineeLayout {
  live desk = await Server.writing.desk(id)
  live written = @desk.entries.count(entry => entry.status is not none)
  live sent_back = @desk.entries.filter(entry => entry.status is some(:sent_back(_)))

  <title>"Write"</title>
  <h1>"Kind words before {@desk.details.port_name}"</h1>
  if @desk.pages_left is some(pages) {
    <p class="pages-left" role="status">{how_much_is_left(pages)}</p>
  }
  for entry in @sent_back key entry.shipmate.id {
    <p class="alert warning">
      <span>
        "An officer sent back your note about {entry.shipmate.name}. "
        <a href="/aboard/{id}/about/{entry.shipmate.id}">"See what to change"</a>
      </span>
    </p>
  }
  if @desk.is_open {
    <div class="banner">
      <SignalFlags word={@desk.me.name.cut(' ').0}/>
      <h2>"The book is open"</h2>
      <p>
        "Your shipmates' words are waiting. If you've missed someone, you can still write to them below."
      </p>
      <a class="button primary" href="/aboard/{id}/page">
        <Icon name={icons.book_open}/>"Read your page"
      </a>
    </div>
  } else if @desk.suggested.first() is some(first) {
    <Suggestion voyage_id={id} first={first} others={@desk.suggested[1..]}/>
  } else if @desk.entries.is_empty() {
    <p class="empty">
      "You're the first aboard. Your shipmates will be here once an officer adds them."
    </p>
  } else {
    <div class="banner">
      <SignalFlags word="BZ"/>
      <h2>"You've written about everyone"</h2>
      <p>"Those two flags are Bravo Zulu, which is how a ship says “well done”."</p>
    </div>
  }
  if not @desk.entries.is_empty() {
    <section>
      <header>
        <h2>"Your shipmates"</h2>
        <p class="muted">"You've written about {@written} of {@desk.entries.size}"</p>
      </header>
      <div class="watches">
        for watch in watches_of(@desk.entries) {
          <WatchList
            voyage_id={id}
            title={if watch == @desk.me.watch { "{watch} (yours)" } else { watch }}
            entries={@desk.entries.filter(entry => entry.shipmate.watch == watch)}
          />
        }
      </div>
    </section>
  }
}

// Each speaks only of shipmates, since the reader's own page isn't counted.
table how_much_is_left(pages: Size) -> Text {
  0    => "Enough has been written about your shipmates for now. More notes are always welcome."
  1    => "Among your shipmates, 1 page still needs notes."
  else => "Among your shipmates, {pages} pages still need notes."
}

fn watches_of(entries: [Entry]) -> List<Text> {
  var watches = List<Text>()
  for entry in entries {
    if not watches.has(entry.shipmate.watch) { watches.push(entry.shipmate.watch) }
  }

  watches
}

view Suggestion(voyage_id: Str, first: Shipmate, others: [Shipmate]) {
  <div class="banner suggestion">
    <SignalFlags word={first.name.cut(' ').0}/>
    <hgroup>
      <div class="eyebrow">"Write next · {first.watch}"</div>
      <h2>{first.name}</h2>
    </hgroup>
    <p>"What did they do well? Small things count, and they may not know that anyone noticed."</p>
    <a class="button primary" href="/aboard/{voyage_id}/about/{first.id}">
      <Icon name={icons.feather}/>
      "Write a note"
    </a>
    if not others.is_empty() {
      <p class="others">
        "Or write about "
        for position, other in others {
          if position > 0 { " or " }
          <a href="/aboard/{voyage_id}/about/{other.id}">{other.name}</a>
        }
      </p>
    }
  </div>
}

view WatchList(voyage_id: Str, title: Str, entries: [Entry]) {
  <div class="watch">
    <h3 class="eyebrow">{title}</h3>
    for entry in entries key entry.shipmate.id {
      <a class="shipmate" href="/aboard/{voyage_id}/about/{entry.shipmate.id}">
        <Avatar name={entry.shipmate.name}/>
        <span class="name">{entry.shipmate.name}</span>
        if entry.status is some(status) {
          <StatusBadge status={status}/>
        } else {
          <span class="invitation">"Write"</span>
        }
      </a>
    }
  </div>
}
