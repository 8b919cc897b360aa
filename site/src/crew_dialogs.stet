// The crew screen's dialogs.
import editing { Draft }
import widgets/dialog
import widgets/dialog { Dialog }
import widgets/toasts
import ../../src/crew { CrewMember, Watch }
import ../../src/pass_records { ListedPass }
import ../../src/watches
import ./layout { DialogButtons, Field }
import ./pass_list { PassList }

fn say_nothing_was_mailed() {
  toasts.show("Nothing was mailed. Print boarding passes, so that they can sign in.", duration: 15s)
}

// `question` has a line for each address whose account has another name.
fn agrees_to(question: Str) -> Bool {
  await dialog.confirm(
    if question.has('\n') { "Are these the same people?" } else { "Is this the same person?" },
    detail: "{question}\n\nAn address is one account, with all its pages and notes. For a different person, cancel, tick “They have no email address”, and add them by name alone.",
    accept: "Yes, add them",
    is_destructive: true,
  )
}

// Returns false if the officer cancels. They're asked again if a name changes before they agree.
fn add_trainees(voyage_id: Text, watch_id: Text, list: Text, names_only: Bool) -> Bool {
  var agreed = ""
  loop {
    await Server.crew.add(voyage_id, watch_id, list, names_only, agreed) catch refusal {
      if refusal.code != "other_name" { fail refusal }
      if not await agrees_to(refusal.message) { return false }
      agreed = refusal.message
      continue
    }

    return true
  }
}

pub view AddTrainees(voyage_id: Str, watch: Watch, has_mail: Bool, on.close) {
  var names_only = false

  <Dialog aria-label="New trainees" on.close={on.close()}>
    <form
      on.submit={
        if not await add_trainees(voyage_id, watch.id, form) { return }
        if @names_only or not has_mail { say_nothing_was_mailed() }
        on.close()
      }
    >
      <h2>"Add trainees to {watch.name}"</h2>
      <label>
        <input name="names_only" type="checkbox" on.change={@names_only = checked}/>
        "They have no email address"
      </label>
      <label>
        if @names_only { "Names" } else { "Names and email addresses" }
        <textarea
          name="list"
          rows="6"
          placeholder={if @names_only { "Maya Okafor" } else { "Maya Okafor, maya@example.com" }}
          spellcheck="false"
          required
          autofocus
        ></textarea>
      </label>
      <p class="muted">
        "Put each trainee on a line of their own, or paste {if @names_only { "one column" } else { "two columns" }} from a spreadsheet. "
        if @names_only {
          "Each gets a new account, and will need a boarding pass."
        } else if has_mail {
          "Anyone who is new gets an email with a link to sign in."
        } else {
          "This site sends no mail, so anyone who is new will need a boarding pass."
        }
      </p>
      <DialogButtons accept="Add them" on.cancel={on.close()}/>
    </form>
  </Dialog>
}

// Which of a trainee's dialogs are open. Their record may arrive while another is being typed in.
pub data OpenDialogs {
  is_renaming: Bool = false,
  is_readdressing: Bool = false,
  record: List<ListedPass>? = none,
}

pub view TraineeDialogs(
  voyage_id: Str,
  trainee: CrewMember,
  has_mail: Bool,
  edit open: OpenDialogs,
) {
  if @open.is_renaming {
    <RenameTrainee voyage_id={voyage_id} trainee={trainee} on.close={@open.is_renaming = false}/>
  }
  if @open.is_readdressing {
    <CorrectAddress
      voyage_id={voyage_id}
      trainee={trainee}
      has_mail={has_mail}
      on.close={@open.is_readdressing = false}
    />
  }
  if @open.record is some(listed) {
    <TheirPasses name={trainee.berth.name} passes={listed} on.close={@open.record = none}/>
  }
}

view RenameTrainee(voyage_id: Str, trainee: CrewMember, on.close) {
  var draft = Draft.of(trainee.berth)

  <Dialog aria-label="Correct a name" on.close={on.close()}>
    <form
      edits={edit @draft}
      key={trainee.id}
      on.submit={
        await Server.crew.update(voyage_id, trainee.id, form)
        on.close()
      }
    >
      <h2>"Correct a name"</h2>
      <Field label="What their shipmates call them" value={edit @draft.name} required autofocus/>
      <DialogButtons accept="Save" on.cancel={on.close()}/>
    </form>
  </Dialog>
}

view CorrectAddress(voyage_id: Str, trainee: CrewMember, has_mail: Bool, on.close) {
  var draft = Draft.of(trainee.email)

  <Dialog aria-label="Correct an address" on.close={on.close()}>
    <form
      edits={edit @draft}
      key={trainee.id}
      on.submit={
        await Server.crew.correct_address(voyage_id, trainee.id, form)
        if has_mail {
          toasts.show("A new link is on its way to {trainee.berth.name}.", kind: :success)
        } else {
          say_nothing_was_mailed()
        }

        on.close()
      }
    >
      <h2>"Correct {trainee.berth.name}'s address"</h2>
      <Field
        label="Their email"
        inputmode="email"
        value={edit @draft}
        spellcheck="false"
        autocomplete="off"
        required
        autofocus
      />
      <p class="muted">
        "Check it with them, since whoever gets the new invitation can read their page. Every earlier link will stop working."
      </p>
      <DialogButtons
        accept={if has_mail { "Save and invite" } else { "Save" }}
        on.cancel={on.close()}
      />
    </form>
  </Dialog>
}

view TheirPasses(name: Str, passes: [ListedPass], on.close) {
  <Dialog aria-label="Their passes" on.close={on.close()}>
    <form on.submit={on.close()}>
      <h2>"Passes made for {name}"</h2>
      <PassList passes={passes}/>
      <footer><button>"Close"</button></footer>
    </form>
  </Dialog>
}

pub view AddWatch(voyage_id: Str, on.close) {
  <Dialog aria-label="A new watch" on.close={on.close()}>
    <form
      on.submit={
        await Server.watches.add(voyage_id, form)
        on.close()
      }
    >
      <h2>"A new watch"</h2>
      <Field label="Name" name="name" placeholder="Starboard Watch" required autofocus/>
      <DialogButtons accept="Add it" on.cancel={on.close()}/>
    </form>
  </Dialog>
}

pub view RenameWatch(voyage_id: Str, watch: Watch, on.close) {
  var draft = Draft.of(watch.name)

  <Dialog aria-label="Rename a watch" on.close={on.close()}>
    <form
      edits={edit @draft}
      key={watch.id}
      on.submit={
        await Server.watches.rename(voyage_id, watch.id, form)
        on.close()
      }
    >
      <h2>"Rename a watch"</h2>
      <Field label="Name" value={edit @draft} required autofocus/>
      <DialogButtons accept="Save" on.cancel={on.close()}/>
    </form>
  </Dialog>
}
