// The frame around every screen of a hunt.
import icons { Icon }
import router
import ../../src/account
import ../../src/hunts { Overview }
import ./clock { Countdown, StageBadge }
import ./layout { AccountMenu, Brand, Layout }

pub view HuntLayout(hunt_id: Text, children: view()) at "/hunts/{hunt_id}" in Layout {
  live name = await Server.account.my_name()
  live hunt = await Server.hunts.overview(hunt_id)

  // Leads change hands while people watch.
  task live { await Server.follow_changes() }

  <title>{@hunt.name}</title>
  <div class="shell">
    <header>
      <Brand/>
      <HuntNav hunt={@hunt}/>
      <AccountMenu name={@name}/>
    </header>
    <main class="flow">
      <header>
        <hgroup>
          <h1>{@hunt.name}</h1>
          <p>"Hosted by {@hunt.host}"</p>
        </hgroup>
        <div class="row">
          <StageBadge hunt={@hunt}/>
          if @hunt.stage is :hunting and @hunt.timing.ends_at is some(end) {
            <Countdown ends_at={end}/>
          }
        </div>
      </header>
      children()
    </main>
  </div>
}

view HuntNav(hunt: Overview) {
  live section: Text = router.segments().get(2) else ""

  <nav>
    <a href="/hunts/{hunt.id}" aria-current={if @section == "" { "page" }}>
      <Icon name={icons.trophy}/>"Board"
    </a>
    if hunt.is_host {
      <a href="/hunts/{hunt.id}/host" aria-current={if @section == "host" { "page" }}>
        <Icon name={icons.flag}/>"Host"
      </a>
    }
  </nav>
}
