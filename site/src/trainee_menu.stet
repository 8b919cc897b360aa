// What an officer can do for one trainee on the crew screen.
import calls { Edit }
import icons { Icon }
import widgets/dialog
import widgets/menus { Menu, MenuItem }
import widgets/toasts
import ../../src/berths { Berth }
import ../../src/crew { Crew, CrewMember }
import ../../src/pass_records
import ./crew_dialogs { OpenDialogs, TraineeDialogs }
import ./pass_requests { PassMenuItem, pass_requests }

pub view TraineeMenu(voyage_id: Str, trainee: CrewMember, company: Crew, requests: pass_requests) {
  live name = trainee.berth.name
  live is_aboard = trainee.berth.watch_id is not none
  var dialogs = OpenDialogs {}

  fn move_to(watch_id: Text?) {
    change = Edit.of(trainee.berth, Berth { ..trainee.berth, watch_id })
    _ = await Server.crew.update(voyage_id, trainee.id, change)
  }

  fn take_off() {
    detail = "Only do this if they've left the ship, or were added by mistake. They'll get no page, and the notes by and about them are set aside unless you put them back."
    question = "Take {@name} off the voyage?"
    if await dialog.confirm(
      question,
      detail: detail,
      accept: "Take them off",
      is_destructive: true,
    ) {
      await move_to(none)
    }
  }

  fn invite_again() {
    await Server.crew.invite_again(voyage_id, trainee.id)
    toasts.show("A new link is on its way to {trainee.email}.", kind: :success)
  }

  fn show_passes() {
    @dialogs.record = await Server.pass_records.of_trainee(voyage_id, trainee.id)
  }

  <Menu class="ghost icon" aria-label="Options for {@name}">
    view label() { <Icon name={icons.ellipsis}/> }
    for watch in company.watches if not company.is_settled and watch.id != trainee.berth.watch_id {
      <MenuItem on.click={await move_to(watch.id)}>
        if @is_aboard { "Move to {watch.name}" } else { "Put back in {watch.name}" }
      </MenuItem>
    }
    if @is_aboard {
      <MenuItem on.click={@dialogs.is_renaming = true}>"Correct their name"</MenuItem>
    }
    if trainee.password is :never_chosen {
      <MenuItem on.click={@dialogs.is_readdressing = true}>"Correct their address"</MenuItem>
    }
    if @is_aboard {
      if trainee.email != "" and trainee.password is :never_chosen | :ended {
        <MenuItem on.click={await invite_again()}>"Invite again"</MenuItem>
      }
      <PassMenuItem requests={requests} trainee={trainee}/>
    }
    <MenuItem on.click={await show_passes()}>"See their passes"</MenuItem>
    if @is_aboard and not company.is_settled {
      <MenuItem class="danger" on.click={await take_off()}>"Take off the voyage"</MenuItem>
    }
  </Menu>
  <TraineeDialogs
    voyage_id={voyage_id}
    trainee={trainee}
    has_mail={company.has_mail}
    open={edit @dialogs}
  />
}
