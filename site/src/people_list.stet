// The people on one team, or on none.
import avatar { Avatar }
import ../../src/roster { Roster }

pub view PeopleList(everyone: Roster, team_id: Text?) {
  live people = everyone.people.filter(person => person.team_id == team_id)

  if @people.is_empty() { <p class="muted">"Nobody is on this team."</p> }
  <ul class="list people">
    for person in @people {
      <li>
        <Avatar name={person.name}/>
        <span class="grow">
          {person.name}
          if person.id == everyone.my_id { " (you)" }
        </span>
        if person.is_host { <span class="badge">"Host"</span> }
        if person.is_judge { <span class="badge primary">"Judge"</span> }
      </li>
    }
  </ul>
}
