// The first screen lists someone's voyages. An officer starts a new one here.
import editing { Draft }
import icons { Icon }
import router
import widgets/dialog
import ../../src/account
import ../../src/voyages { Details, ListedVoyage }
import ./layout { DialogButtons, ShipLayout }
import ./voyage_parts { DetailsFields, Passage }

fn address_of(voyage: ListedVoyage) -> Href {
  match voyage.part {
    :officer => "/voyages/{voyage.id}"
    :trainee => "/aboard/{voyage.id}"
  }
}

view HomeScreen() at "/" in ShipLayout {
  live listed = await Server.voyages.list()
  live me = await Server.account.me()
  live is_officer = @me.role is not :trainee
  var is_adding = false

  // Most trainees have one voyage, and no need of a list.
  task go_aboard {
    if not @is_officer and @listed is [only] { router.replace(address_of(only)) }
  }

  <header>
    <h1>"Voyages"</h1>
    if @is_officer {
      <button class="primary" on.click={@is_adding = true}>
        <Icon name={icons.plus}/>"New voyage"
      </button>
    }
  </header>
  if @listed.is_empty() {
    <p class="empty">
      if @is_officer {
        "Each voyage gets a book. Start one, and then add its trainees to their watches."
      } else {
        "You aren't aboard a voyage just now. An officer can add you to one."
      }
    </p>
  }
  <div class="voyages">
    for voyage in @listed { <VoyageCard voyage={voyage}/> }
  </div>
  if @is_adding { <NewVoyageDialog on.close={@is_adding = false}/> }
}

view VoyageCard(voyage: ListedVoyage) {
  <a class="card" href={address_of(voyage)} aria-label={voyage.details.title}>
    <h2>{voyage.details.title}</h2>
    <Passage details={voyage.details}/>
    <div class="row">
      if voyage.is_open {
        <span class="badge success">"The book is open"</span>
      } else {
        <span class="badge">"Being written"</span>
      }
      if voyage.waiting > 0 {
        <span class="badge warning">"{voyage.waiting.with_noun("note", "notes")} to read"</span>
      }
    </div>
  </a>
}

view NewVoyageDialog(on.close) {
  var draft = Draft<Details>.blank()

  <dialog.Dialog aria-label="A new voyage" on.close={on.close()}>
    <form
      edits={edit @draft}
      key={1}
      on.submit={
        id = await Server.voyages.create(form)
        router.push("/voyages/{id}/crew")
      }
    >
      <h2>"A new voyage"</h2>
      <DetailsFields details={edit @draft}/>
      <DialogButtons accept="Start the book" on.cancel={on.close()}/>
    </form>
  </dialog.Dialog>
}
