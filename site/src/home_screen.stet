// The first screen, with someone's hunts and the ways into a new one.
import icons { Icon }
import locale
import router
import ../../src/hunts { Overview }
import ./clock { StageBadge }
import ./invitation { CodeForm }
import ./layout { Field, MemberLayout }
import ./team_parts { TeamName }

view HomeScreen() at "/" in MemberLayout {
  live my_hunts = await Server.hunts.mine()

  <h1>"Your hunts"</h1>
  if @my_hunts.is_empty() {
    <p class="empty">"You aren't in a hunt yet. Join one with its code, or host your own."</p>
  } else {
    <ul class="hunts tiles">
      for hunt in @my_hunts { <HuntTile hunt={hunt}/> }
    </ul>
  }
  <div class="columns">
    <CodeForm/>
    <HostForm/>
  </div>
}

view HuntTile(hunt: Overview) {
  <li class="card stack">
    <h3><a class="covers" href="/hunts/{hunt.id}">{hunt.name}</a></h3>
    <small class="muted">"Hosted by {hunt.host} · {locale.moment_date(hunt.created)}"</small>
    <div class="row">
      <StageBadge hunt={hunt}/>
      if hunt.team is some(team) { <span class="end"><TeamName team={team}/></span> }
    </div>
  </li>
}

view HostForm() {
  <form
    class="card"
    on.submit={
      hunt_id = await Server.hunts.create(form)
      router.push("/hunts/{hunt_id}/host")
    }
  >
    <h2 class="row"><Icon name={icons.flag}/>"Host a hunt"</h2>
    <p class="muted">"You write the list, pick the judges and start the clock."</p>
    <Field label="Hunt name" name="name" placeholder="Saturday in the park" required/>
    <button>"Create the hunt"</button>
  </form>
}
