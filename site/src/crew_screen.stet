// An officer puts the trainees in their watches, and makes their boarding passes.
import icons { Icon }
import widgets/menus { Menu, MenuItem }
import ../../src/crew { Crew, CrewMember, Watch }
import ../../src/voyages
import ../../src/watches
import ./crew_dialogs { AddTrainees, AddWatch, RenameWatch }
import ./officer_layout { OfficerLayout }
import ./pass_requests { PassesForEveryone, pass_requests }
import ./pass_sheet { PassSheet }
import ./trainee_menu { TraineeMenu }
import ./trainee_row { TraineeRow }

view CrewScreen(id: Text) at "/voyages/{id}/crew" in OfficerLayout {
  live company = await Server.crew.list(id)
  live heading = await Server.voyages.heading(id)
  live requests = pass_requests(id)

  if @requests.sheet is some(batch) {
    <PassSheet batch={batch} details={@heading.details} on.close={@requests.close_sheet()}/>
  } else {
    <CrewHeader id={id} company={@company}>
      <PassesForEveryone requests={@requests} trainees={@company.trainees}/>
    </CrewHeader>
    <CrewList id={id} company={@company}>
      view row(trainee) {
        <TraineeRow trainee={trainee}>
          <TraineeMenu voyage_id={id} trainee={trainee} company={@company} requests={@requests}/>
        </TraineeRow>
      }
    </CrewList>
  }
}

view CrewHeader(id: Str, company: Crew, children: view()) {
  var is_adding = false

  <title>"Crew"</title>
  <header>
    <hgroup>
      <h1>"Crew"</h1>
      if company.is_settled {
        <p>
          "The book is open, so the crew is settled. You can still correct a name or an address, or make a pass."
        </p>
      } else {
        <p>"Everyone here gets a page, whether or not they sign in."</p>
      }
    </hgroup>
    children()
    if not company.is_settled {
      <button on.click={@is_adding = true}><Icon name={icons.plus}/>"Add a watch"</button>
    }
  </header>
  if @is_adding { <AddWatch voyage_id={id} on.close={@is_adding = false}/> }
}

view CrewList(id: Str, company: Crew, row: view(CrewMember)) {
  live ashore = company.trainees.filter(trainee => trainee.berth.watch_id is none)

  <div class="watches">
    for watch in company.watches {
      <WatchCard voyage_id={id} watch={watch} company={company} row={row}/>
    }
  </div>
  if not @ashore.is_empty() {
    <section class="ashore short-form">
      <h2>"Taken off the voyage"</h2>
      <ul class="list">
        for trainee in @ashore { row(trainee) }
      </ul>
    </section>
  }
}

view WatchCard(voyage_id: Str, watch: Watch, company: Crew, row: view(CrewMember)) {
  live trainees = company.trainees.filter(trainee => trainee.berth.watch_id == watch.id)
  var is_adding = false
  var is_renaming = false

  <div class="card stack watch" role="group" aria-label={watch.name}>
    <div class="row">
      <h2>{watch.name}</h2>
      <span class="badge">{@trainees.size.with_noun("trainee", "trainees")}</span>
      <Menu class="ghost icon end" aria-label="Options for {watch.name}">
        view label() { <Icon name={icons.ellipsis}/> }
        <MenuItem on.click={@is_renaming = true}>"Rename the watch"</MenuItem>
        <MenuItem
          disabled={not @trainees.is_empty()}
          on.click={await Server.watches.remove(voyage_id, watch.id)}
        >
          "Remove the watch"
        </MenuItem>
      </Menu>
    </div>
    if @trainees.is_empty() { <p class="empty">"Nobody is in this watch yet."</p> }
    <ul class="list">
      for trainee in @trainees { row(trainee) }
    </ul>
    if not company.is_settled {
      <button aria-label="Add trainees to {watch.name}" on.click={@is_adding = true}>
        <Icon name={icons.user_plus}/>
        "Add trainees"
      </button>
    }
  </div>
  if @is_adding {
    <AddTrainees
      voyage_id={voyage_id}
      watch={watch}
      has_mail={company.has_mail}
      on.close={@is_adding = false}
    />
  }
  if @is_renaming {
    <RenameWatch voyage_id={voyage_id} watch={watch} on.close={@is_renaming = false}/>
  }
}
