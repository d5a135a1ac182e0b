// Every claim in a hunt, to search and filter.
import fields
import extra/data_table { DataTable }
import widgets/relative_time { RelativeTime }
import ../../share/direction { isolated }
import ../../src/finds
import ../../src/hunts
import ../../src/shown_finds { ShownFind }
import ./find_buttons { DecisionDialog, FindButtons, PendingDecision }
import ./find_parts { Figures, HistoryLink, RuledBy, StatusBadge, WithdrawnBy }
import ./hunt_layout { HuntLayout }
import ./team_parts { TeamName }
import ./typed_text { Typed }
import ./wording

// What the table sorts, searches and filters a claim by.
data ClaimRow {
  number: Int,
  item: Text,
  description: Text,
  team: Text,
  measurement: Text,
  status: Text,
  author: Text,
}

ClaimRow is fields.Fields

fn ClaimRow.new(find: ShownFind) -> ClaimRow {
  ShownFind { number, item, description, author, .. } = find
  ClaimRow {
    number,
    item: direction.plain(item),  // The filters draw this and the team.
    description,
    team: direction.plain(find.team.name),
    measurement: wording.figures(find),
    status: find.state.status.label,
    author,
  }
}

view ClaimsScreen(hunt_id: Text) at "/hunts/{hunt_id}/claims" in HuntLayout {
  live hunt = await Server.hunts.overview(hunt_id)
  live listed = await Server.finds.list(hunt_id)
  live by_number = Map.of(@listed, find => (find.number, copy find))
  live columns = [
    data_table.column("item", "Item", filter: true, cell_class: "wrap", also_shows: [
      "description",
    ]),
    data_table.column("team", "Team", filter: true, cell_class: "wrap"),
    data_table.column("measurement", "Measurement", sortable: false, numeric: true),
    data_table.column("status", "Status", filter: true, cell_class: "wrap"),
    data_table.column("number", "Claim", also_shows: ["author"]),
    data_table.actions_column("Actions", width: 300),
  ]
  live rows = @listed.map(find => ClaimRow(find))
  live table = data_table.table(@rows, row => "{row.number}", @columns, default_sort: "-number")
  var pending: PendingDecision? = none

  <title>"Claims · {isolated(@hunt.name)}"</title>
  <div class="card stack">
    <h2>"All claims"</h2>
    <DataTable table={@table} class="claims" label="Claims" empty="Nobody has entered a claim yet.">
      view cell(row, field) {
        if @by_number.get(row.number) is some(find) {
          <Cell hunt_id={hunt_id} find={find} field={field} pending={edit @pending}/>
        }
      }
    </DataTable>
  </div>
  <DecisionDialog hunt_id={hunt_id} pending={edit @pending}/>
}

view Cell(hunt_id: Text, find: ShownFind, field: Text, edit pending: PendingDecision?) {
  <div class="grow">
    match field {
      "item" => {
        <a href="/hunts/{hunt_id}/items/{find.state.item_id}"><Typed text={find.item}/></a>
        <small><Typed text={find.description}/></small>
      }
      "team" => <TeamName team={find.team}/>
      "measurement" => <Figures find={find}><strong>{find.measurement}</strong></Figures>
      "status" => {
        <StatusBadge status={find.state.status}/>
        <RuledBy find={find}/>
        <WithdrawnBy find={find}/>
      }
      "number" => {
        "#{find.number} by {isolated(find.author)}"
        <small><RelativeTime at={find.entered} is_past={true}/></small>
        <HistoryLink hunt_id={hunt_id} find={find}/>
      }
      else => <FindButtons hunt_id={hunt_id} find={find} pending={edit @pending}/>
    }
  </div>
}
