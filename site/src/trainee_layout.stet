// Goes around a trainee's screens for one voyage.
import icons { Icon }
import router
import ../../src/account
import ../../src/writing
import ./layout { Frame, Layout, NavLink }
import ./voyage_parts { VoyageHeading }

pub view TraineeLayout(id: Text, children: view()) at "/aboard/{id}" in Layout {
  live me = await Server.account.me()
  live desk = await Server.writing.desk(id)
  live section = router.segments().get(2) else ""

  <Frame me={account.Me { ..@me, name: @desk.me.name }}>
    view links() {
      <NavLink to="/aboard/{id}" is_current={@section != "page"}>
        <Icon name={icons.feather}/>
        "Write"
      </NavLink>
      <NavLink to="/aboard/{id}/page" is_current={@section == "page"}>
        <Icon name={if @desk.is_open { icons.book_open } else { icons.lock }}/>
        "Your page"
      </NavLink>
    }
    <VoyageHeading details={@desk.details}/>
    children()
  </Frame>
}
