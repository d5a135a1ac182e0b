// How a claim is drawn in a list.
import widgets/relative_time { RelativeTime }
import ../../share/direction { isolated }
import ../../share/terms { Status }
import ../../src/shown_finds { ShownFind }
import ./wording

pub view StatusBadge(status: Status) { <span class="badge {status.tone}">{status.label}</span> }

// `children` is the figure that counts. What was entered follows it, in small print.
pub view Figures(find: ShownFind, children: view()) {
  <div class="figures">
    children()
    if wording.entered_as(find) is some(entered) {
      <span class="entered-as"><span class="comma">", "</span>{entered}</span>
    }
  </div>
}

pub view EnteredBy(find: ShownFind) {
  <small class="muted">
    "Claim #{find.number} by {isolated(find.author)} · "
    <RelativeTime at={find.entered} is_past={true}/>
  </small>
}

pub view WithdrawnBy(find: ShownFind) {
  if find.withdrawn_by is some(name) {
    <small class="muted">"Withdrawn by {isolated(name)}"</small>
  }
}

pub view RuledBy(find: ShownFind) {
  ruling = find.ruling else return
  what = if ruling.is_measurement { "Measured" } else { find.state.status.label }

  <small class="muted ruled-by">
    "{what} by {isolated(ruling.judge)}"
    if not ruling.reason.is_blank() { ": “{isolated(ruling.reason)}”" }
  </small>
}

pub view HistoryLink(hunt_id: Text, find: ShownFind) {
  <a
    class="history-link"
    href="/hunts/{hunt_id}/claims/{find.state.item_id}/{find.number}"
    aria-label="History of #{find.number}"
  >
    "History"
  </a>
}
