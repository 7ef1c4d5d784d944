// Matching what a grader types with the models that parts fit.
import text_search
import ./labels { Model }

// Labels and people spell a model in many ways, so "WH-1000 XM4" and "wh1000xm4" have one key.
// Other signs are kept, since an S21+ isn't an S21.
pub fn key(model: Str) -> Text { text_search.fold(model).replace(" ", "").replace("-", "") }

// Trims the models, and keeps the first spelling of each.
pub fn distinct(models: [Model]) -> List<Model> {
  var by_key = Map<Text, Model>()
  for model in models { _ = by_key.get_or_insert(key(model), model.trim()) }
  by_key.values()
}

expect key("WH-1000 XM4") == key("wh1000xm4") and key("S21+") != key("S21")
expect distinct([" Dyson V11 ", "Dyson V10", "dyson v-11"]) == ["Dyson V11", "Dyson V10"]
