// An officer sees whose pages are still short, and opens the book when none is.
import icons { Icon }
import widgets/dialog
import ../../src/book
import ../../src/progress { Obstacle, Progress }
import ../../src/voyages
import ./officer_layout { OfficerLayout }
import ./progress_table { ProgressTable }
import ./short_pages { ShortPages }

fn explain(obstacle: Obstacle) -> Text {
  match obstacle {
    :too_few_trainees => "It takes at least four trainees for each to hear from three others."
    :only_one_watch => "Everyone is in one watch, so nobody can get a note from outside it."
    :alone_in_watch(trainee) =>
      "{trainee.name} is alone in {trainee.watch}, so can't get a note from their own watch."
  }
}

view ProgressScreen(id: Text) at "/voyages/{id}" in OfficerLayout {
  live heading = await Server.voyages.heading(id)
  live so_far = await Server.progress.of_book(id)

  <title>"The book"</title>
  <h1>"The book"</h1>
  for obstacle in @so_far.obstacles key explain(obstacle) {
    <p class="alert warning">
      <span>"{explain(obstacle)} " <a href="/voyages/{id}/crew">"Go to the crew"</a></span>
    </p>
  }
  if @heading.is_open {
    <ShortPages pages={@so_far.pages}/>
    <div class="banner">
      <h2>"The book is open"</h2>
      <p>"Each trainee can read their own page. A late note joins its page once you approve it."</p>
      <a class="button primary" href="/voyages/{id}/pages">
        <Icon name={icons.printer}/>"Print the pages"
      </a>
    </div>
  } else if not @so_far.pages.is_empty() {
    <ShutBook id={id} so_far={@so_far} waiting={@heading.waiting}/>
  }
  if not @so_far.pages.is_empty() {
    // The table shows which pages of an open book are short too, and that's never printed.
    <div class.screen-only={@heading.is_open and not @so_far.is_ready}>
      <ProgressTable voyage_id={id} pages={@so_far.pages}/>
    </div>
  }
}

view ShutBook(id: Str, so_far: Progress, waiting: Size) {
  live ready = so_far.pages.count(page => page.gaps.is_empty())

  fn open_book() {
    detail = "Every trainee will see their page at once. The book can't be shut again, and the crew can't change afterwards."
    if await dialog.confirm("Open the book?", detail: detail, accept: "Open it") {
      await Server.book.open(id)
    }
  }

  <div class="banner">
    <h2>"Pages ready: {@ready} of {so_far.pages.size}"</h2>
    <div class="leaves" aria-hidden="true">
      for position in 0..so_far.pages.size { <span class.ready={position < @ready}></span> }
    </div>
    <p>
      if so_far.is_ready {
        "Nobody has been left out. Gather the crew, and open the book when the moment is right."
      } else {
        "A page is ready when it has approved notes from three people, including someone in the trainee's own watch and someone outside it."
      }
    </p>
    <div class="row">
      <button class="primary" disabled={not so_far.is_ready} on.click={await open_book()}>
        <Icon name={if so_far.is_ready { icons.book_open } else { icons.lock }}/>
        "Open the book"
      </button>
      if waiting > 0 {
        <a href="/voyages/{id}/notes">
          "Read {waiting.with_noun("waiting note", "waiting notes")}"
        </a>
      }
    </div>
  </div>
}
