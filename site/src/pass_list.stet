// The record of one trainee's boarding passes.
import locale
import ../../src/pass_records { ListedPass }

pub view PassList(passes: [ListedPass]) {
  if passes.is_empty() {
    <p class="empty">"No pass has been made."</p>
  } else {
    <ul class="list pass-record">
      for pass in passes {
        <li>
          <div>"Made by {pass.maker}" <small>{locale.date_time(pass.made_at)}</small></div>
          if pass.ended_password { <span class="badge warning">"Ended a password"</span> }
        </li>
      }
    </ul>
  }
}
