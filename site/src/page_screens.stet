// The screens that show pages: a trainee's own, and an officer's view of one or all of them.
import icons { Icon }
import ../../src/pages
import ../../src/progress
import ../../src/voyages
import ../../src/writing
import ./keepsake { Keepsake, PrintButton }
import ./officer_layout { OfficerLayout }
import ./short_pages { ShortPages }
import ./trainee_layout { TraineeLayout }

view MyPageScreen(id: Text) at "/aboard/{id}/page" in TraineeLayout {
  live desk = await Server.writing.desk(id)
  live mine = await Server.pages.mine(id)

  <title>"Your page"</title>
  if @mine is some(page) {
    <Keepsake page={page} details={@desk.details} is_book_open={true}/>
    <div class="row tools screen-only"><PrintButton label="Print it, or save a PDF"/></div>
  } else {
    <div class="card paper sealed">
      <span class="seal"><Icon name={icons.anchor}/></span>
      <h1>"Sealed until the book opens"</h1>
      <p>
        "An officer opens the book once every trainee has a page to take ashore. Yours will appear right here, and your shipmates won't see it."
      </p>
      <a class="button primary" href="/aboard/{id}">"Write for a shipmate"</a>
    </div>
  }
}

view OnePageScreen(
  id: Text,
  trainee_id: Text,
) at "/voyages/{id}/pages/{trainee_id}" in OfficerLayout {
  live heading = await Server.voyages.heading(id)
  live page = await Server.pages.one(id, trainee_id)
  live so_far = await Server.progress.of_book(id)

  <title>"{@page.trainee.name}'s page"</title>
  <div class="row screen-only">
    <a href="/voyages/{id}">"Back to the book"</a>
    <span class="end"></span>
    if @heading.is_open {
      <PrintButton label="Print"/>
    } else {
      <span class="badge">"They can't see this until the book opens"</span>
    }
  </div>
  if @heading.is_open { <ShortPages pages={@so_far.pages}/> }
  <Keepsake page={@page} details={@heading.details} is_book_open={@heading.is_open}/>
}

view AllPagesScreen(id: Text) at "/voyages/{id}/pages" in OfficerLayout {
  live heading = await Server.voyages.heading(id)
  live every_page = await Server.pages.all(id)
  live so_far = await Server.progress.of_book(id)

  <title>"Every page"</title>
  <div class="row screen-only">
    <a href="/voyages/{id}">"Back to the book"</a>
    <p class="muted end">"Print single-sided, so that each trainee gets only their own."</p>
    <PrintButton label="Print them all"/>
  </div>
  if @heading.is_open { <ShortPages pages={@so_far.pages}/> }
  <div class="sheets">
    for page in @every_page key page.trainee.id {
      <Keepsake page={page} details={@heading.details} is_book_open={@heading.is_open}/>
    }
  </div>
}
