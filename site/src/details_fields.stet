// The fields that a lead fills in both to add a part and to edit one.
import editing { Draft }
import ../../src/rows { Details }
import ./layout { Field }
import ./models_field { ModelsField }

pub view DetailsFields(edit details: Draft<Details>) {
  <Field label="Description" value={edit @details.name} required/>
  <ModelsField fits={edit @details.fits}/>
  <div class="pair">
    <Field label="Shelf" value={edit @details.shelf} required/>
    <Field
      label="Days between checks"
      value={edit @details.check_every}
      inputmode="numeric"
      required
    />
  </div>
}
