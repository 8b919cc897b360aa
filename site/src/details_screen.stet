// An officer corrects a voyage's details, or deletes one that was started by mistake.
import editing { Draft }
import router
import widgets/dialog
import widgets/toasts
import ../../src/voyages
import ./officer_layout { OfficerLayout }
import ./voyage_parts { DetailsFields }

view DetailsScreen(id: Text) at "/voyages/{id}/details" in OfficerLayout {
  live heading = await Server.voyages.heading(id)
  var draft = Draft.of(@heading.details)

  fn delete_voyage() {
    question = "Delete {@heading.details.title}, with its watches and its crew list?"
    if await dialog.confirm(question, accept: "Delete it", is_destructive: true) {
      await Server.voyages.delete(id)
      router.replace("/")
    }
  }

  <title>"Details"</title>
  <hgroup>
    <h1>"Details"</h1>
    <p>"These are on every trainee's page."</p>
  </hgroup>
  <form
    class="card short-form"
    edits={edit @draft}
    key={id}
    on.submit={
      await Server.voyages.update(id, form)
      toasts.show("The details are saved.", kind: :success)
    }
  >
    <DetailsFields details={edit @draft}/>
    <footer>
      if not @heading.has_notes {
        <button type="button" class="ghost danger" on.click={await delete_voyage()}>
          "Delete the voyage"
        </button>
      }
      <button class="primary">"Save"</button>
    </footer>
  </form>
}
