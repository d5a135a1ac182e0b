// Lays an item's claims along a tape measure, from the worst to the best.
import ../../share/direction { isolated }
import ../../src/shown_finds { ShownFind }
import ./team_parts { MascotIcon }

// The best of `finds` comes first.
pub view Tape(finds: List<ShownFind>) {
  best = finds.first() else return
  worst = finds.last() else return
  span = best.figure.units - worst.figure.units

  if span == 0 { return }

  <div
    class="tape"
    role="img"
    aria-label="The claims run from {worst.measurement} to {best.measurement}."
  >
    <div class="track">
      // The best is drawn last, so that nothing covers it.
      for find in finds.reversed() {
        <span
          class="marker"
          class.waiting={find.state.status is :waiting}
          style.left="{(find.figure.units - worst.figure.units) * 100 / span}%"
          data-tip="{find.measurement} from {isolated(find.team.name)}"
        >
          <MascotIcon mascot={find.team.mascot}/>
        </span>
      }
    </div>
    <div class="ends"><span>{worst.measurement}</span><span>{best.measurement}</span></div>
  </div>
}
