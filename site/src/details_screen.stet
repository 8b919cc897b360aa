// An officer corrects a voyage's details.
import editing { Draft }
import widgets/toasts
import ../../src/voyages
import ./officer_layout { OfficerLayout }
import ./voyage_parts { DetailsFields }

view DetailsScreen(id: Text) at "/voyages/{id}/details" in OfficerLayout {
  live heading = await Server.voyages.heading(id)
  var draft = Draft.of(@heading.details)

  <title>"Details"</title>
  <hgroup>
    <h1>"Details"</h1>
    <p>"These are at the top of every trainee's page."</p>
  </hgroup>
  <form
    class="card short-form"
    edits={edit @draft}
    key={id}
    on.submit={
      await Server.voyages.update(id, form)
      toasts.show("The details are saved.", kind: :success)
    }
  >
    <DetailsFields details={edit @draft}/>
    <footer><button class="primary">"Save"</button></footer>
  </form>
}
