// The links to the screens that each role uses.
import icons { Icon }
import router
import ../../src/people
import ../../src/roles { Role }
import ../../src/updates

pub view Navigation(role: Role) {
  live unread = Server.updates.unread_count()

  <nav>
    if role is not :waiting {
      <NavLink to="/" icon={icons.calendar_days} label="Week"/>
      if role is :owner {
        <NavLink to="/stretches" icon={icons.circle_check} label="Cover"/>
        <NavLink to="/costs" icon={icons.wallet} label="Costs"/>
      } else if role is :interpreter {
        <NavLink to="/stretches" icon={icons.briefcase} label="Your work"/>
        <NavLink to="/costs" icon={icons.wallet} label="Fees"/>
      }
      <NavLink to="/updates" icon={icons.bell} label="Updates" count={@unread else 0}/>
      <NavLink to="/terms" icon={icons.scale} label="Terms"/>
      if role is :owner { <PeopleLink/> }
    }
  </nav>
}

view PeopleLink() {
  live waiting = Server.people.waiting_count()

  <NavLink to="/people" icon={icons.users} label="People" count={@waiting else 0}/>
}

view NavLink(to: Href, icon: icons.Drawing, label: Str, count: Int = 0) {
  live is_current = "/{router.segments().first() else ""}" == "{to}"

  <a
    href={to}
    aria-current={if @is_current { "page" }}
    aria-label={if count > 0 { "{label}, {count} new" }}
  >
    <Icon name={icon}/>
    {label}
    if count > 0 { <span class="count">{count}</span> }
  </a>
}
