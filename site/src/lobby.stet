// What the board shows until the hunt starts.
import ../../share/direction { isolated }
import ../../src/hunts { Overview }
import ./invitation { InvitationCard }
import ./team_parts { TeamName }

pub view Lobby(hunt: Overview) {
  <div class="with-aside">
    <div class="stack">
      <div class="card stack centered">
        <h2>"The hunt hasn't started"</h2>
        if hunt.is_host {
          <p class="muted">"Everyone sees the list as soon as you start the clock."</p>
          <a class="button primary" href="/hunts/{hunt.id}/host">"Set up the hunt"</a>
        } else {
          <p class="muted">
            "The list will appear here as soon as {isolated(hunt.host)} starts the clock."
          </p>
          if hunt.team is some(team) {
            <p class="row">"You're playing for" <TeamName team={team}/></p>
          } else if hunt.is_judge {
            <p>"You're a judge."</p>
          } else {
            <a class="button primary" href="/hunts/{hunt.id}/teams">"Pick a team"</a>
          }
        }
      </div>
      <HowToPlay/>
    </div>
    <InvitationCard hunt={hunt}/>
  </div>
}

pub view HowToPlay() {
  <ol class="steps">
    <li>
      <h3>"Find it"</h3>
      <p>"Hunt for the longest leaf or the oldest coin, and enter its measurement."</p>
    </li>
    <li>
      <h3>"Show it"</h3>
      <p>"Take it to a judge. The best accepted find holds the item and its points."</p>
    </li>
    <li>
      <h3>"Hold it"</h3>
      <p>"The points are yours until someone beats it. A tie goes to the earlier claim."</p>
    </li>
  </ol>
}
