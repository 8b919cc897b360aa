// One trainee on the crew screen, and how they sign in.
import avatar { Avatar }
import ../../src/crew { CrewMember }
import ../../src/ways_in { PasswordState }

table password_warning(password: PasswordState) -> Str? {
  :never_chosen          => "Hasn't signed in yet"
  :ended                 => "Has no password"
  :chosen or :no_account => none
}

pub view TraineeRow(trainee: CrewMember, children: view()) {
  live name = trainee.berth.name
  live is_aboard = trainee.berth.watch_id is not none

  <li>
    <Avatar name={@name}/>
    <div>
      <span class="name">{@name}</span>
      <small>
        {trainee.signs_in_as}
        if trainee.signs_in_as != trainee.email { " · no email address" }
      </small>
      if @is_aboard and password_warning(trainee.password) is some(warning) {
        <small><span class="warning">{warning}</span></small>
      }
      if trainee.has_pass { <small class="has-pass">"Has a working pass"</small> }
    </div>
    children()
  </li>
}
