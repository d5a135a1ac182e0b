// The field in which a team or a judge types a measurement.
import ../../share/direction { isolated }
import ../../share/figures { Figure }
import ./layout { Field }

// It's named "figure". The box is there because some number pads have no minus key.
pub view FigureField(unit: Text, edit typed: Figure?, edit is_below_zero: Bool) {
  <Field
    label={if unit.is_blank() { "Measurement" } else { "Measurement ({isolated(unit.trim())})" }}
    name="figure"
    inputmode="decimal"
    required
    autocomplete="off"
    value={edit @typed}
  />
  <label><input type="checkbox" checked={edit @is_below_zero}/> "Below zero (−)"</label>
}

// A minus that was typed as well doesn't cancel out the box.
pub fn signed(figure: Figure, is_below_zero: Bool) -> Figure {
  if is_below_zero and figure > 0 { Figure(-figure) } else { figure }
}
