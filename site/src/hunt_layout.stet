// The frame around every screen of a hunt.
import icons { Icon }
import router
import ../../share/direction { isolated }
import ../../src/account
import ../../src/hunts { Overview }
import ../../src/news
import ./clock { Countdown, StageBadge }
import ./headlines { LeadAlerts }
import ./layout { AccountMenu, Brand, Layout }
import ./typed_text { Typed }

pub view HuntLayout(hunt_id: Text, children: view()) at "/hunts/{hunt_id}" in Layout {
  live name = await Server.account.my_name()
  live hunt = await Server.hunts.overview(hunt_id)
  live team_news = await Server.news.for_team(hunt_id)

  // Leads change hands while people watch.
  task live { await Server.follow_changes() }

  <title>{isolated(@hunt.name)}</title>
  <LeadAlerts team_news={@team_news} team={@hunt.team} key={hunt_id}/>
  <div class="shell">
    <header>
      <Brand/>
      <HuntNav hunt={@hunt}/>
      <AccountMenu name={@name}/>
    </header>
    <main class="flow">
      <header>
        <hgroup>
          <h1><Typed text={@hunt.name}/></h1>
          <p>
            "Hosted by {isolated(@hunt.host)}"
            if @hunt.team is some(team) { " · You're with {isolated(team.name)}" }
          </p>
        </hgroup>
        <div class="row">
          <StageBadge hunt={@hunt}/>
          if @hunt.stage is :hunting and @hunt.timing.ends_at is some(end) {
            <Countdown ends_at={end}/>
          }
        </div>
      </header>
      children()
    </main>
  </div>
}

view HuntNav(hunt: Overview) {
  <nav>
    <NavLink section="" href="/hunts/{hunt.id}"><Icon name={icons.trophy}/>"Board"</NavLink>
    <NavLink section="claims" href="/hunts/{hunt.id}/claims">
      <Icon name={icons.clipboard_list}/>"Claims"
    </NavLink>
    <NavLink section="teams" href="/hunts/{hunt.id}/teams">
      <Icon name={icons.users}/>"Teams"
    </NavLink>
    if hunt.is_judge {
      <NavLink section="judge" href="/hunts/{hunt.id}/judge">
        <Icon name={icons.gavel}/>"Judge"
        if hunt.to_judge > 0 { <span class="count">"{hunt.to_judge}"</span> }
      </NavLink>
    }
    if hunt.is_host {
      <NavLink section="host" href="/hunts/{hunt.id}/host"><Icon name={icons.flag}/>"Host"</NavLink>
    }
  </nav>
}

// `section` is the part of the address after the hunt's id.
view NavLink(section: Str, children: view(), ...a) {
  live is_current = (router.segments().get(2) else "") == section

  <a aria-current={if @is_current { "page" }} ...>
    children()
  </a>
}
