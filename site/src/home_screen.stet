// The first screen, with someone's hunts and the ways into a new one.
import icons { Icon }
import locale
import router
import ../../share/direction { isolated }
import ../../src/hunts { HuntName, Overview }
import ./clock { StageBadge }
import ./invitation { CodeForm }
import ./layout { Field, MemberLayout }
import ./team_parts { TeamName }
import ./typed_text { Typed }

view HomeScreen() at "/" in MemberLayout {
  live my_hunts = await Server.hunts.mine()

  <h1>"Your hunts"</h1>
  if @my_hunts.is_empty() {
    <p class="empty">"You aren't in a hunt yet. Join one with its code, or host your own."</p>
  } else {
    <ul class="hunts tiles">
      for hunt in @my_hunts { <HuntTile hunt={hunt}/> }
    </ul>
  }
  <div class="columns">
    <CodeForm/>
    <HostForm my_hunts={@my_hunts}/>
  </div>
}

view HuntTile(hunt: Overview) {
  <li class="card stack">
    <h3><a class="covers" href="/hunts/{hunt.id}"><Typed text={hunt.name}/></a></h3>
    <small class="muted">
      "Hosted by {isolated(hunt.host)} · {locale.moment_date(hunt.created)}"
    </small>
    <div class="row">
      <StageBadge hunt={hunt}/>
      if hunt.team is some(team) { <span class="end"><TeamName team={team}/></span> }
    </div>
  </li>
}

// A hunt whose list a new one may start from.
data Source { key id: Text, label: Text }

// The hunt that's picked stays on offer, whatever happens to it. Otherwise the form would fall back
// to an empty list, and create a hunt that nobody asked for.
fn sources(my_hunts: [Overview], picked: Overview?) -> List<Source> {
  var found = my_hunts.filter(hunt => hunt.item_count > 0 or hunt.id == picked?.id).map(hunt => {
    Source {
      id: hunt.id,
      label: "{isolated(hunt.name)} ({hunt.item_count.with_noun("item", "items")})",
    }
  })

  if picked is some(hunt) and not found.any(source => source.id == hunt.id) {
    found.push(Source { id: hunt.id, label: "{isolated(hunt.name)} (no longer available)" })
  }

  found
}

view HostForm(my_hunts: List<Overview>) {
  var picked: Overview? = none
  live offered = sources(my_hunts, @picked)

  fn create(name: HuntName) {
    hunt_id = await Server.hunts.create(name, @picked?.id)
    router.push("/hunts/{hunt_id}/host")
  }

  <form class="card" on.submit={await create(form)}>
    <h2 class="row"><Icon name={icons.flag}/>"Host a hunt"</h2>
    <p class="muted">"You write the list, pick the judges and start the clock."</p>
    <Field label="Hunt name" name="name" placeholder="Saturday in the park" required/>
    if not @offered.is_empty() {
      <label>
        "Start from"
        <select
          value={@picked?.id else ""}
          on.change={@picked = my_hunts.first_where(hunt => hunt.id == value)}
        >
          <option value="">"An empty list"</option>
          for source in @offered { <option value={source.id}>{source.label}</option> }
        </select>
      </label>
    }
    <button>"Create the hunt"</button>
  </form>
}
