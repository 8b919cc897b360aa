// The crew screen's dialogs about boarding passes.
import widgets/dialog
import ../../src/pass_records { ListedPass }
import ../../src/passes { Batch }
import ./layout { DialogButtons }
import ./pass_list { PassList }

// The sheet shows one reply, and a code can't be fetched again. So nothing else may ask for passes
// while this is true.
pub live is_waiting =
  not Server.passes.make_one.pending.is_empty() or not Server.passes.make_all.pending.is_empty()

// Returns none if the officer won't end the trainee's password. The server says whether there is
// one, since the screen may be behind.
pub fn make_pass(voyage_id: Text, id: Text, name: Text) -> Batch? {
  await Server.passes.make_one(voyage_id, id, false) catch refusal {
    if refusal.code != "has_password" { fail refusal }
    agrees = await dialog.confirm(
      "End {name}'s password?",
      detail: "{name} has a password. A pass will end it, and sign them out everywhere. Their account will show that you did this.",
      accept: "End it, and make a pass",
      is_destructive: true,
    )

    if not agrees { return none }
    await Server.passes.make_one(voyage_id, id, true)
  }
}

pub view ReplacePasses(voyage_id: Str, holders: [Text], on.made: Batch, on.close) {
  <dialog.Dialog aria-label="Passes for everyone" on.close={on.close()}>
    <form
      on.submit={
        batch = await Server.passes.make_all(voyage_id, form)
        await on.made(batch)
      }
    >
      <h2>"Passes for everyone who has no password"</h2>
      <p>"Already holding a working pass: {holders.join(", ")}."</p>
      <label><input name="replaces_working" type="checkbox"/> "Replace those too"</label>
      <p class="muted">"A pass that's replaced stops working."</p>
      <DialogButtons accept="Make them" on.cancel={on.close()}/>
    </form>
  </dialog.Dialog>
}

pub view TheirPasses(name: Str, passes: [ListedPass], on.close) {
  <dialog.Dialog aria-label="Their passes" on.close={on.close()}>
    <form on.submit={on.close()}>
      <h2>"Passes made for {name}"</h2>
      <PassList passes={passes}/>
      <footer><button>"Close"</button></footer>
    </form>
  </dialog.Dialog>
}
