// How a team is drawn.
import ../../share/mascots { Mascot }

pub view MascotIcon(mascot: Mascot) {
  <span class="mascot" style.--hue={mascot.hue} data-emoji={mascot.emoji} aria-hidden="true"></span>
}
