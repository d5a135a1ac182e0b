// How a team is drawn.
import ../../share/mascots { Mascot }
import ../../src/teams { TeamTag }

pub view MascotIcon(mascot: Mascot) {
  <span class="mascot" style.--hue={mascot.hue} data-emoji={mascot.emoji} aria-hidden="true"></span>
}

pub view TeamName(team: TeamTag) {
  <span class="team-name"><MascotIcon mascot={team.mascot}/>{team.name}</span>
}
