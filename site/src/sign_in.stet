// Signing in, which loads the page afresh at the same address.
import icons { Icon }
import ../../src/account
import ../../src/gangway
import ./layout { Field }
import ./signal_flags { SignalFlags }

// What a visitor sees at any address.
pub view Welcome() {
  <main class="welcome">
    <div class="stack">
      <SignalFlags word="Kind words"/>
      <h1>"Kind Words Before Port"</h1>
      <p>
        "Tell your shipmates what they did well. When the book opens, everyone has a page of their own to take ashore, and nobody's is empty."
      </p>
    </div>
    <SignInForm/>
  </main>
}

view SignInForm() {
  var has_pass = false

  if @has_pass {
    <PassForm on.back={@has_pass = false}/>
  } else {
    <PasswordForm on.use_pass={@has_pass = true}/>
  }
}

view PassForm(on.back) {
  <form class="card sign-in" on.submit={await Server.gangway.board(form)}>
    <h2>"Your boarding pass"</h2>
    <Field
      label="The code on your pass"
      name="code"
      placeholder="XXXX-XXXX-XXXX-XXXX"
      autocapitalize="characters"
      spellcheck="false"
      required
      autocomplete="one-time-code"
      autofocus
    />
    <Field
      label="Choose a password"
      name="password"
      type="password"
      required
      autocomplete="new-password"
    />
    <button class="primary">"Come aboard"</button>
    <button type="button" class="link" on.click={on.back()}>"Sign in with a password"</button>
    <small class="muted">"Keep your pass, since it says what you sign in as."</small>
  </form>
}

view PasswordForm(on.use_pass) {
  <form class="card sign-in" on.submit={await Server.account.sign_in(form)}>
    <h2>"Come aboard"</h2>
    <Field
      label="Email or sign-in name"
      name="email"
      inputmode="email"
      autocapitalize="none"
      spellcheck="false"
      required
      autocomplete="username"
    />
    <Field
      label="Password"
      name="password"
      type="password"
      required
      autocomplete="current-password"
    />
    <button class="primary">"Sign in"</button>
    <button type="button" on.click={on.use_pass()}>
      <Icon name={icons.ticket}/>
      "I have a boarding pass"
    </button>
    // This loads a new page, so that SignInAgain doesn't stay over it.
    <a href="/forgot-password" rel="external">"Forgot your password?"</a>
    <small class="muted">
      "New here? An officer adds you to the voyage, and you get a link by email or a boarding pass."
    </small>
  </form>
}

// For a session that ends while a screen is open. The same member signs in with no reload.
pub view SignInAgain() {
  // Escape does nothing, since there's no screen to go back to.
  <dialog aria-label="Sign in again" class="sign-in-again" on.cancel={}>
    <SignInForm/>

    // This follows the form so that it doesn't get the focus, where a typed space would press it.
    <div class="row">
      <p>"Your session has ended."</p>
      <button class="end" on.click={Nav.reload()}>"Continue as a visitor"</button>
    </div>
  </dialog>
}
