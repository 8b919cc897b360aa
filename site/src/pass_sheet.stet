// The boarding passes that an officer has just made. Their codes are only in this tab's memory.
import browser { window }
import icons { Icon }
import locale
import ../../src/passes { Batch, Pass }
import ../../src/voyages { Details }
import ./keepsake { PrintButton }
import ./signal_flags { SignalFlags }

pub view PassSheet(batch: Batch, details: Details, on.close) {
  var own_address = window.location.origin
  live site_url = batch.site_url else @own_address

  <title>"Boarding passes"</title>
  <div class="stack screen-only">
    <div class="row">
      <h1>"Boarding passes"</h1>
      <button class="end" on.click={on.close()}>"Back to the crew"</button>
      if not batch.passes.is_empty() { <PrintButton label="Print"/> }
    </div>
    if batch.passes.is_empty() {
      <p class="empty" tabindex="-1" autofocus>"No pass was made."</p>
    } else {
      <p class="muted" tabindex="-1" autofocus>
        "Print now, since codes are shown just once. Whoever has a code can sign in as that trainee, so hand each pass over yourself."
      </p>
    }
    for skipped in batch.skipped {
      <p class="alert warning">"{skipped.name} was skipped. {skipped.reason}"</p>
    }
  </div>
  <div class="passes">
    for pass in batch.passes key pass.trainee.id {
      <div class="cutting"><BoardingPass pass={pass} details={details} site_url={@site_url}/></div>
    }
  </div>
}

view BoardingPass(pass: Pass, details: Details, site_url: Str) {
  <article class="pass paper" aria-label="{pass.trainee.name}'s pass">
    <div class="holder">
      <div class="masthead">
        <span class="eyebrow"><Icon name={icons.anchor}/>"Boarding pass"</span>
        <SignalFlags word={pass.trainee.name.cut(' ').0}/>
      </div>
      <div>
        <h2 class.long={pass.trainee.name.char_count() > 36}>{pass.trainee.name}</h2>
        <p class="watch-name">{pass.trainee.watch}</p>
      </div>
      <div class="passage">
        <p><strong>{details.title}</strong> " · {details.ship}"</p>
        <p class="muted">"Kind words before {details.port_name}"</p>
      </div>
    </div>
    <dl class="stub">
      <dt>"Go to"</dt>
      <dd>{site_url}</dd>
      <dt>"Press “I have a boarding pass”, and type"</dt>
      <dd class="code">{pass.code}</dd>
      <dt>"From then on, sign in as"</dt>
      <dd class="sign-in-name">{pass.signs_in_as}</dd>
      <dt>"The code works once, until"</dt>
      <dd>{locale.date_time(pass.expires)}</dd>
    </dl>
  </article>
}
