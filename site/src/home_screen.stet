// The first screen lists someone's voyages. An officer starts a new one here.
import locale
import ../../src/account
import ../../src/voyages
import ./layout { Field, ShipLayout }

view HomeScreen() at "/" in ShipLayout {
  live listed = await Server.voyages.list()
  live me = await Server.account.me()

  <header>
    <h1>"Voyages"</h1>
  </header>
  <ul class="list">
    for voyage in @listed {
      <li>"{voyage.details.title}, {locale.date(voyage.details.arrives)}"</li>
    }
  </ul>
  if @me.role is not :trainee {
    <form
      on.submit={
        _ = await Server.voyages.create(form)
        form.reset()
      }
    >
      <Field label="Voyage" name="title" required/>
      <Field label="Ship" name="ship" required/>
      <Field label="Last port" name="port_name" required/>
      <Field label="Arrives" name="arrives" type="date" required/>
      <button class="primary">"Start the book"</button>
    </form>
  }
}
