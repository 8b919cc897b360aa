// A user's own account.
import ../../src/account
import ../../src/pass_records
import ./layout { Field, ShipLayout }
import ./pass_list { PassList }

view AccountScreen() at "/account" in ShipLayout {
  live me = await Server.account.me()
  live passes = await Server.pass_records.mine()
  var is_changed = false

  <title>"Your account"</title>
  <h1>"Your account"</h1>
  <form
    class="card short-form"
    on.submit={
      @is_changed = false
      await Server.account.change_password(form)
      form.reset()
      @is_changed = true
    }
  >
    <Field
      label="Current password"
      name="old_password"
      type="password"
      required
      autocomplete="current-password"
    />
    <Field
      label="New password"
      name="new_password"
      type="password"
      required
      autocomplete="new-password"
    />
    <button class="primary">"Change password"</button>
    <p role="status">
      if @is_changed { "Your password has been changed." }
    </p>
  </form>
  if @me.role is :trainee or not @passes.is_empty() {
    <section id="passes" class="short-form">
      <h2>"Boarding passes made for you"</h2>
      <p class="muted">
        "Whoever has a pass can sign in as you. If there's one here that you weren't given, tell another officer."
      </p>
      <PassList passes={@passes}/>
    </section>
  }
}
