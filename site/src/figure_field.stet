// The field in which a team or a judge types a measurement.
import ../../share/direction { isolated }
import ../../share/figures { Figure }
import ./layout { Field }

// What a form reads from a FigureField. The box is there because some number pads have no minus
// key.
pub data TypedFigure { figure: Figure, is_below_zero: Bool }

// A minus that was typed as well doesn't cancel out the box.
pub fn TypedFigure.signed(self) -> Figure {
  if @is_below_zero and @figure > 0 { Figure(-@figure) } else { @figure }
}

// `prospect` says what the figure would do. It's given none until a valid one has been typed.
pub view FigureField(unit: Text, prospect: view(Figure?)) {
  var typed: Figure? = none
  var is_below_zero = false
  live signed = @typed.map(figure => TypedFigure { figure, is_below_zero: @is_below_zero }.signed())

  <Field
    label={if unit.is_blank() { "Measurement" } else { "Measurement ({isolated(unit.trim())})" }}
    name="figure"
    inputmode="decimal"
    required
    autocomplete="off"
    value={edit @typed}
  />
  <label>
    <input type="checkbox" name="is_below_zero" checked={edit @is_below_zero}/> "Below zero (−)"
  </label>
  <p class="muted prospect" role="status">prospect(@signed)</p>
}
