// Pieces that show or edit a voyage's details.
import editing { Draft }
import locale
import time
import ../../src/voyages { Details }
import ./layout { Field }

fn countdown(details: Details, today: time.Date?) -> Text {
  days_left = today.map(day => Int(details.arrives.day_number()) - Int(day.day_number()))
  match days_left {
    some(0) => "{details.port_name} today"
    some(1) => "{details.port_name} tomorrow"
    some(days) if days > 1 => "{days} days to {details.port_name}"
    else => "{details.port_name}, {locale.date(details.arrives)}"
  }
}

// Such as "Halcyon · 3 days to Falmouth".
pub view Passage(details: Details) {
  var now = Clock.now()

  // A screen in the chart house may stay open overnight.
  task keep_time {
    loop {
      await sleep(10m)
      @now = Clock.now()
    }
  }

  <p class="muted">"{details.ship} · {countdown(details, locale.local_date(@now))}"</p>
}

pub view VoyageHeading(details: Details, children: view()) {
  <div class="voyage-heading screen-only">
    <strong>{details.title}</strong>
    <Passage details={details}/>
    children()
  </div>
}

pub view DetailsFields(edit details: Draft<Details>) {
  <Field label="Voyage" value={edit @details.title} required placeholder="Biscay Crossing"/>
  <Field label="Ship" value={edit @details.ship} required/>
  <Field label="Last port" value={edit @details.port_name} required/>
  <Field label="Arrives" type="date" value={edit @details.arrives} required/>
}
