// The field for the models that a part fits.
import editing { Draft }
import text_search
import widgets/combobox { MultiSelect, Option }
import ../../share/labels { Model }
import ../../share/models
import ../../src/catalog

const max_suggestions = 8

// This offers the models that other parts fit, so that each keeps one spelling.
pub view ModelsField(edit fits: Draft<List<Model>>) {
  var typed = ""
  live parts = Server.catalog.list()
  live known = models.distinct((@parts else []).flat_map(part => part.details.fits))
  live chosen = @fits.map(model => as_option(model.text()))

  <div class="field">
    <label for="fits">"Models that it fits"</label>
    <MultiSelect
      id="fits"
      form-part={edit @fits}
      allows_custom={true}
      no_options=""
      chosen={@chosen}
      options={options_for(@typed, @known, @chosen)}
      on.search={@typed = value}
      on.change={
        @fits.clear()
        for model in Set.of(value.map(option => model_of(option))) {
          if model != "" { editing.enter(edit @fits.add(), model) }
        }
      }
    />
    <small class="muted">"Put a comma after each one."</small>
  </div>
}

// MultiSelect has Enter take its first option, so that's what she typed, even if it's nothing.
fn options_for(typed: Str, known: [Model], chosen: [Option]) -> List<Option> {
  taken = Set.of(chosen.map(it => it.value))
  matching = known.filter(model => text_search.contains(model, typed))
  if matching.all(model => taken.has(model)) { return [] }
  same = matching.first_where(it => it.equals_no_case_ascii(typed.trim()) and not taken.has(it))
  own: Text = same else typed.trim()
  var options: List<Option> = [typed_option(own)]
  for model in matching {
    if options.size > max_suggestions { break }
    if model != own and not taken.has(model) { options.push(as_option(model)) }
  }

  options
}

fn as_option(model: Str) -> Option { Option { value: model, label: model } }

// MultiSelect leaves out an option whose value is already chosen, and Enter would then take the
// next. The space keeps this one's value apart from those.
fn typed_option(model: Str) -> Option {
  label: Text = if model == "" { "Type a model, or choose one" } else { "Add “{model}”" }
  Option { value: "{model} ", label }
}

// This takes off the space that `typed_option` adds.
fn model_of(option: Option) -> Text { option.value.trim() }
