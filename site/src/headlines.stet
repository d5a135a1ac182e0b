// The latest rulings, as news.
import locale
import widgets/relative_time { RelativeTime }
import widgets/toasts
import ../../share/direction { isolated }
import ../../src/news { Headline, LeadChange, TeamNews }
import ../../src/teams { TeamTag }
import ./team_parts { MascotIcon }

pub view Headlines(headlines: List<Headline>) {
  <div class="card stack headlines">
    <h2>"Latest"</h2>
    if headlines.is_empty() { <p class="muted">"Nothing has been judged yet."</p> }
    <ul class="list">
      for headline in headlines {
        <li>
          <MascotIcon mascot={headline.mascot}/>
          <div class="grow">
            <span class="headline">{headline.text}</span>
            <small>
              "Judged by {isolated(headline.judge)} · "
              <RelativeTime at={headline.at} is_past={true}/>
            </small>
          </div>
        </li>
      }
    </ul>
  </div>
}

// Tells a team, on whichever screen they have open, that they've won or lost an item.
pub view LeadAlerts(team_news: TeamNews, team: TeamTag?) {
  live newest = team_news.newest
  var announced = team_news.newest

  task announce {
    restart on @newest

    fresh = team_news.changes.filter(change => change.number > @announced)
    @announced = @newest
    name = isolated(team?.name else return)
    tell("{name} lost", fresh.filter(change => not change.is_win), :warning)
    tell("{name} won", fresh.filter(change => change.is_win), :success)
  }
}

// Changes that come together share a notice, since a fourth toast would replace the first.
fn tell(opening: Str, changes: [LeadChange], kind: toasts.Kind) {
  text: Text = match changes {
    [] => return
    [change] => change.text
    else => "{opening} {locale.list(changes.map(change => isolated(change.item)))}."
  }

  toasts.show(text, kind: kind, duration: 8s)
}
