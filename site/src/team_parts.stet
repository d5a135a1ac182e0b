// How a team is drawn.
import ../../share/mascots { Mascot }
import ../../src/teams { TeamTag }
import ./typed_text { Typed }

pub view MascotIcon(mascot: Mascot) {
  <span class="mascot" style.--hue={mascot.hue} data-emoji={mascot.emoji} aria-hidden="true"></span>
}

pub view TeamName(team: TeamTag) {
  <span class="team-name"><MascotIcon mascot={team.mascot}/><Typed text={team.name}/></span>
}
