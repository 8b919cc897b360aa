// Goes around an officer's screens for one voyage.
import icons { Icon }
import router
import ../../src/account
import ../../src/voyages
import ./layout { Frame, Layout, NavLink }
import ./voyage_parts { VoyageHeading }

pub view OfficerLayout(id: Text, children: view()) at "/voyages/{id}" in Layout {
  live me = await Server.account.me()
  live heading = await Server.voyages.heading(id)
  live section = router.segments().get(2) else ""

  <Frame me={@me}>
    view links() {
      <NavLink to="/voyages/{id}" is_current={@section is "" | "pages"}>
        <Icon name={icons.book_open}/>
        "Book"
      </NavLink>
      <NavLink to="/voyages/{id}/notes" is_current={@section == "notes"}>
        <Icon name={icons.inbox}/>
        <span>
          "Notes"
          if @heading.waiting > 0 { <span class="tally">"{@heading.waiting}"</span> }
        </span>
      </NavLink>
      <NavLink to="/voyages/{id}/crew" is_current={@section == "crew"}>
        <Icon name={icons.users}/>
        "Crew"
      </NavLink>
      <NavLink to="/voyages/{id}/details" is_current={@section == "details"}>
        <Icon name={icons.map}/>
        "Details"
      </NavLink>
    }
    <VoyageHeading details={@heading.details}>
      <a class="wide-only" href="/">"All voyages"</a>
    </VoyageHeading>
    children()
  </Frame>
}
