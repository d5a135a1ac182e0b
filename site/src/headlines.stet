// The latest rulings, as news.
import widgets/relative_time { RelativeTime }
import widgets/toasts
import ../../src/news { Headline }
import ./team_parts { MascotIcon }

pub view Headlines(headlines: List<Headline>) {
  <div class="card stack headlines">
    <h2>"Latest"</h2>
    if headlines.is_empty() { <p class="muted">"Nothing has been judged yet."</p> }
    <ul class="list">
      for headline in headlines {
        <li>
          <MascotIcon mascot={headline.mascot}/>
          <div class="grow">
            <span class="headline">{headline.text}</span>
            <small>
              "Judged by {headline.judge} · " <RelativeTime at={headline.at} is_past={true}/>
            </small>
          </div>
        </li>
      }
    </ul>
  </div>
}

// Tells a team, on whichever screen they have open, that they've won or lost an item.
pub view LeadAlerts(headlines: List<Headline>) {
  live newest = headlines.first()?.number else 0
  var announced = headlines.first()?.number else 0

  task announce {
    restart on @newest

    for headline in reverse headlines {
      if headline.number <= @announced { continue }
      match headline.effect {
        :won => toasts.show(headline.text, kind: :success, duration: 8s)
        :lost => toasts.show(headline.text, kind: :warning, duration: 8s)
        :neither => {}
      }
    }

    @announced = @newest
  }
}
