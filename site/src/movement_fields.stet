// A movement's six fields, for a slip or a correction.
import editing { Draft }
import ../../share/movement { Direction, Movement, Part }
import ./layout { Field }

pub view MovementFields(edit movement: Draft<Movement>) {
  <Field
    label={Part.day.label}
    id="movement-day"
    inputmode="numeric"
    value={edit @movement.day}
    required
  />
  <label>
    {Part.direction.label}
    <select value={edit @movement.direction}>
      for direction in Direction.all {
        <option value={direction.name}>{direction.label}</option>
      }
    </select>
  </label>
  <Field label={Part.party.label} value={edit @movement.party} required/>
  <Field label={Part.lot.label} value={edit @movement.lot} required/>
  <Field label={Part.litres.label} inputmode="decimal" value={edit @movement.litres} required/>
  <Field label={Part.strength.label} inputmode="decimal" value={edit @movement.strength} required/>
}
