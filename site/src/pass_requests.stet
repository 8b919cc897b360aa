// An officer asks for boarding passes. The sheet shows one reply, and a code can't be fetched
// again, so only the controls in this file may ask, and they're off until the answer has come.
import icons { Icon }
import router
import widgets/dialog
import widgets/menus { MenuItem }
import ../../src/crew { CrewMember }
import ../../src/passes { Batch }
import ./layout { DialogButtons }

live is_waiting =
  not Server.passes.make_one.pending.is_empty() or not Server.passes.make_all.pending.is_empty()

// The crew screen has one of these, so the codes go when it does.
pub helper pass_requests(voyage_id: Text) {
  var made: Batch? = none
  pub live sheet = @made

  task ask_before_leaving {
    run while @is_waiting

    await router.ask_before_leaving("Passes are on their way. Leave, and lose their codes?")
  }

  pub fn close_sheet() { @made = none }

  pub fn ask_for_everyone(replaces_working: Bool) {
    @made = await Server.passes.make_all(voyage_id, replaces_working)
  }

  // The server says whether they have a password, since the screen may be behind.
  pub fn ask_for_one(id: Text, name: Text) {
    @made = await Server.passes.make_one(voyage_id, id, false) catch refusal {
      if refusal.code != "has_password" { fail refusal }
      if not await agrees_to_end_password(name) { return }
      await Server.passes.make_one(voyage_id, id, true)
    }
  }
}

fn agrees_to_end_password(name: Str) -> Bool {
  await dialog.confirm(
    "End {name}'s password?",
    detail: "{name} has a password. A pass will end it, and sign them out everywhere. Their account will show that you did this.",
    accept: "End it, and make a pass",
    is_destructive: true,
  )
}

pub view PassMenuItem(requests: pass_requests, trainee: CrewMember) {
  <MenuItem
    disabled={@is_waiting}
    on.click={await requests.ask_for_one(trainee.id, trainee.berth.name)}
  >
    if trainee.has_pass { "Replace their pass" } else { "Make a boarding pass" }
  </MenuItem>
}

pub view PassesForEveryone(requests: pass_requests, trainees: [CrewMember]) {
  live aboard = trainees.filter(it => it.berth.watch_id is not none)
  live holders = @aboard.filter(it => it.has_pass).map(it => Text(it.berth.name))
  var is_choosing = false

  if @aboard.any(it => it.password is :never_chosen | :ended) {
    <button
      disabled={@is_waiting}
      on.click={
        if @holders.is_empty() {
          await requests.ask_for_everyone(false)
        } else {
          @is_choosing = true
        }
      }
    >
      <Icon name={icons.ticket}/>"Make passes for everyone"
    </button>
  }
  if @is_choosing {
    <ReplacePasses requests={requests} holders={@holders} on.close={@is_choosing = false}/>
  }
}

view ReplacePasses(requests: pass_requests, holders: [Text], on.close) {
  <dialog.Dialog aria-label="Passes for everyone" on.close={on.close()}>
    <form on.submit={await requests.ask_for_everyone(form)}>
      <h2>"Passes for everyone who has no password"</h2>
      <p>"Already holding a working pass: {holders.join(", ")}."</p>
      <label><input name="replaces_working" type="checkbox"/> "Replace those too"</label>
      <p class="muted">"A pass that's replaced stops working."</p>
      <DialogButtons accept="Make them" on.cancel={on.close()}/>
    </form>
  </dialog.Dialog>
}
