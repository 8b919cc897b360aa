// An officer puts the trainees in their watches, and makes their boarding passes.
import avatar { Avatar }
import calls { Edit }
import icons { Icon }
import router
import widgets/dialog
import widgets/menus { Menu, MenuItem }
import widgets/toasts
import ../../src/berths { Berth }
import ../../src/crew { Crew, CrewMember, Watch }
import ../../src/pass_records { ListedPass }
import ../../src/passes { Batch }
import ../../src/voyages
import ../../src/watches
import ../../src/ways_in { PasswordState }
import ./crew_dialogs { AddTrainees, AddWatch, CorrectAddress, RenameTrainee, RenameWatch }
import ./officer_layout { OfficerLayout }
import ./pass_dialogs
import ./pass_dialogs { ReplacePasses, TheirPasses, make_pass }
import ./pass_sheet { PassSheet }

view CrewScreen(id: Text) at "/voyages/{id}/crew" in OfficerLayout {
  live company = await Server.crew.list(id)
  live heading = await Server.voyages.heading(id)
  var new_passes: Batch? = none

  task wait_for_passes {
    run while pass_dialogs.is_waiting

    await router.ask_before_leaving("Passes are on their way. Leave, and lose their codes?")
  }

  if @new_passes is some(batch) {
    <PassSheet batch={batch} details={@heading.details} on.close={@new_passes = none}/>
  } else {
    <CrewList id={id} company={@company} on.passes={@new_passes = value}/>
  }
}

view CrewList(id: Str, company: Crew, on.passes: Batch) {
  live ashore = company.trainees.filter(trainee => trainee.berth.watch_id is none)
  live holders = company.trainees.filter(it => it.has_pass and it.berth.watch_id is not none)
  var is_adding = false
  var is_replacing = false

  fn make_passes() {
    if @holders.is_empty() {
      batch = await Server.passes.make_all(id, false)
      await on.passes(batch)
    } else {
      @is_replacing = true
    }
  }

  <title>"Crew"</title>
  <header>
    <hgroup>
      <h1>"Crew"</h1>
      if company.is_settled {
        <p>
          "The book is open, so the crew is settled. You can still correct a name or an address, or make a pass."
        </p>
      } else {
        <p>"Everyone here gets a page, whether or not they sign in."</p>
      }
    </hgroup>
    if company.trainees.any(
      it => it.berth.watch_id is not none and it.password is :never_chosen | :ended
    ) {
      <button disabled={pass_dialogs.is_waiting} on.click={await make_passes()}>
        <Icon name={icons.ticket}/>"Make passes for everyone"
      </button>
    }
    if not company.is_settled {
      <button on.click={@is_adding = true}><Icon name={icons.plus}/>"Add a watch"</button>
    }
  </header>
  <div class="watches">
    for watch in company.watches {
      <WatchCard voyage_id={id} watch={watch} company={company} on.passes={on.passes(value)}/>
    }
  </div>
  if not @ashore.is_empty() {
    <section class="ashore short-form">
      <h2>"Taken off the voyage"</h2>
      <ul class="list">
        for trainee in @ashore {
          <TraineeRow
            voyage_id={id}
            trainee={trainee}
            company={company}
            on.passes={on.passes(value)}
          />
        }
      </ul>
    </section>
  }
  if @is_replacing {
    <ReplacePasses
      voyage_id={id}
      holders={@holders.map(it => Text(it.berth.name))}
      on.made={on.passes(value)}
      on.close={@is_replacing = false}
    />
  }
  if @is_adding { <AddWatch voyage_id={id} on.close={@is_adding = false}/> }
}

view WatchCard(voyage_id: Str, watch: Watch, company: Crew, on.passes: Batch) {
  live trainees = company.trainees.filter(trainee => trainee.berth.watch_id == watch.id)
  var is_adding = false
  var is_renaming = false

  <div class="card stack watch" role="group" aria-label={watch.name}>
    <div class="row">
      <h2>{watch.name}</h2>
      <span class="badge">{@trainees.size.with_noun("trainee", "trainees")}</span>
      <Menu class="ghost icon end" aria-label="Options for {watch.name}">
        view label() { <Icon name={icons.ellipsis}/> }
        <MenuItem on.click={@is_renaming = true}>"Rename the watch"</MenuItem>
        <MenuItem
          disabled={not @trainees.is_empty()}
          on.click={await Server.watches.remove(voyage_id, watch.id)}
        >
          "Remove the watch"
        </MenuItem>
      </Menu>
    </div>
    if @trainees.is_empty() { <p class="empty">"Nobody is in this watch yet."</p> }
    <ul class="list">
      for trainee in @trainees {
        <TraineeRow
          voyage_id={voyage_id}
          trainee={trainee}
          company={company}
          on.passes={on.passes(value)}
        />
      }
    </ul>
    if not company.is_settled {
      <button aria-label="Add trainees to {watch.name}" on.click={@is_adding = true}>
        <Icon name={icons.user_plus}/>
        "Add trainees"
      </button>
    }
  </div>
  if @is_adding {
    <AddTrainees
      voyage_id={voyage_id}
      watch={watch}
      has_mail={company.has_mail}
      on.close={@is_adding = false}
    />
  }
  if @is_renaming {
    <RenameWatch voyage_id={voyage_id} watch={watch} on.close={@is_renaming = false}/>
  }
}

table password_warning(password: PasswordState) -> Str? {
  :never_chosen          => "Hasn't signed in yet"
  :ended                 => "Has no password"
  :chosen or :no_account => none
}

view TraineeRow(voyage_id: Str, trainee: CrewMember, company: Crew, on.passes: Batch) {
  live name = trainee.berth.name
  live is_aboard = trainee.berth.watch_id is not none
  var is_renaming = false
  var is_readdressing = false
  var record: List<ListedPass>? = none

  fn move_to(watch_id: Text?) {
    change = Edit.of(trainee.berth, Berth { ..trainee.berth, watch_id })
    _ = await Server.crew.update(voyage_id, trainee.id, change)
  }

  fn take_off() {
    detail = "Only do this if they've left the ship, or were added by mistake. They'll get no page, and the notes by and about them are set aside unless you put them back."
    question = "Take {@name} off the voyage?"
    if await dialog.confirm(
      question,
      detail: detail,
      accept: "Take them off",
      is_destructive: true,
    ) {
      await move_to(none)
    }
  }

  fn give_pass() {
    batch = await make_pass(voyage_id, trainee.id, @name) else return
    await on.passes(batch)
  }

  fn invite_again() {
    await Server.crew.invite_again(voyage_id, trainee.id)
    toasts.show("A new link is on its way to {trainee.email}.", kind: :success)
  }

  <li>
    <Avatar name={@name}/>
    <div>
      <span class="name">{@name}</span>
      <small>
        {trainee.signs_in_as}
        if trainee.signs_in_as != trainee.email { " · no email address" }
      </small>
      if @is_aboard and password_warning(trainee.password) is some(warning) {
        <small><span class="warning">{warning}</span></small>
      }
      if trainee.has_pass { <small class="has-pass">"Has a working pass"</small> }
    </div>
    <Menu class="ghost icon" aria-label="Options for {@name}">
      view label() { <Icon name={icons.ellipsis}/> }
      for watch in company.watches
          if not company.is_settled and watch.id != trainee.berth.watch_id {
        <MenuItem on.click={await move_to(watch.id)}>
          if @is_aboard { "Move to {watch.name}" } else { "Put back in {watch.name}" }
        </MenuItem>
      }
      if @is_aboard {
        <MenuItem on.click={@is_renaming = true}>"Correct their name"</MenuItem>
      }
      if trainee.password is :never_chosen {
        <MenuItem on.click={@is_readdressing = true}>"Correct their address"</MenuItem>
      }
      if @is_aboard {
        if trainee.email != "" and trainee.password is :never_chosen | :ended {
          <MenuItem on.click={await invite_again()}>"Invite again"</MenuItem>
        }
        <MenuItem disabled={pass_dialogs.is_waiting} on.click={await give_pass()}>
          if trainee.has_pass { "Replace their pass" } else { "Make a boarding pass" }
        </MenuItem>
      }
      <MenuItem on.click={@record = await Server.pass_records.of_trainee(voyage_id, trainee.id)}>
        "See their passes"
      </MenuItem>
      if @is_aboard and not company.is_settled {
        <MenuItem class="danger" on.click={await take_off()}>"Take off the voyage"</MenuItem>
      }
    </Menu>
    if @is_renaming {
      <RenameTrainee voyage_id={voyage_id} trainee={trainee} on.close={@is_renaming = false}/>
    }
    if @is_readdressing {
      <CorrectAddress
        voyage_id={voyage_id}
        trainee={trainee}
        has_mail={company.has_mail}
        on.close={@is_readdressing = false}
      />
    }
    if @record is some(listed) {
      <TheirPasses name={@name} passes={listed} on.close={@record = none}/>
    }
  </li>
}
