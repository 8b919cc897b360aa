// The first screen lists someone's voyages. An officer starts a new one here.
import locale
import ../../src/account
import ../../src/voyages
import ./layout { Field, Layout }

view HomeScreen() at "/" in Layout {
  live listed = await Server.voyages.list()
  live is_officer = await Server.account.is_staff()

  <header>
    <h1>"Voyages"</h1>
    <button on.click={Server.sign_out("/")}>"Sign out"</button>
  </header>
  <ul class="list">
    for voyage in @listed {
      <li>"{voyage.details.title}, {locale.date(voyage.details.arrives)}"</li>
    }
  </ul>
  if @is_officer {
    <form
      on.submit={
        _ = await Server.voyages.create(form)
        form.reset()
      }
    >
      <Field label="Voyage" name="title" required/>
      <Field label="Ship" name="ship" required/>
      <Field label="Last port" name="port_name" required/>
      <Field label="Arrives" name="arrives" type="date" required/>
      <button class="primary">"Start the book"</button>
    </form>
  }
}
