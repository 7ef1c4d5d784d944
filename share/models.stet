// Matching what a grader types with the models that parts fit.
import text_search
import unicode
import ./labels { Model }

// Labels and people spell a model in many ways, so "WH-1000 XM4" and "wh1000xm4" have one key.
// Pasted text can also have characters that don't show. Other signs are kept, since an S21+ isn't
// an S21.
pub fn key(model: Str) -> Text {
  var kept = ""
  for c in text_search.fold(model).chars {
    if not (c == '-' or c.is_space() or unicode.is_default_ignorable(c)) { kept.push_char(c) }
  }

  kept
}

// Trims the models, and keeps the first spelling of each.
pub fn distinct(models: [Model]) -> List<Model> {
  var by_key = Map<Text, Model>()
  for model in models { _ = by_key.get_or_insert(key(model), model.trim()) }
  by_key.values()
}

// Returns the models that have every typed word. A model's whole name finds only that one, since a
// Switch's dock doesn't fit a Switch Lite.
pub fn matching(models: [Model], typed: Str) -> List<Model> {
  if typed.is_blank() { return models }
  if named(models, typed) is some(exact) { return [exact] }
  words = typed.words().list().map(word => key(word))
  models.filter(model => words.all(word => key(model).contains(word)))
}

// Returns the model whose whole name was typed. Part of a name may be another model that isn't in
// the catalog, as an EOS R5 isn't an EOS R50.
pub fn named(models: [Model], typed: Str) -> Model? {
  if typed.is_blank() { none } else { find(models, typed) }
}

// Returns the models whose whole name is inside what was typed, as it often is on a label. A name
// that's only dashes would be inside anything.
pub fn inside(models: [Model], typed: Str) -> List<Model> {
  label = key(typed)
  models.filter(model => not key(model).is_empty() and label.contains(key(model)))
}

// Returns the model as `models` spells it.
pub fn find(models: [Model], model: Str) -> Model? {
  wanted = key(model)
  models.first_where(it => key(it) == wanted)
}

// Returns those of `were` that an edit to `are` takes off.
pub fn removed(were: [Model], are: [Model]) -> List<Model> {
  were.filter(model => find(are, model) is none)
}

const examples: List<Model> = ["Dyson V10", "Dyson V11", "Switch", "Switch Lite"]

expect matching(examples, "v1") == ["Dyson V10", "Dyson V11"]
expect matching(examples, each("11 dyson", "dysonv11", "v-11")) == ["Dyson V11"]
expect matching(examples, "switch") == ["Switch"]
expect matching(examples, "dyson lite").is_empty() and matching(examples, " ") == examples
expect matching(["-", "V11"], "").size == 2
expect inside(examples, each("Dyson V11 Absolute", "the dýson-v 11")) == ["Dyson V11"]
expect inside(examples, "V11 by Dyson").is_empty() and inside(["-"], "Roomba").is_empty()
expect key("WH-1000 XM4") == key("wh1000xm4") and key("S21+") != key("S21")
expect distinct([" Dyson V11 ", "Dyson V10", "dyson v-11"]) == ["Dyson V11", "Dyson V10"]
expect removed(examples, ["switch", "dyson v-10", "Wii"]) == ["Dyson V11", "Switch Lite"]
expect matching(examples, "Switch\t") == ["Switch"]
expect find(["Dyson\u{200b} V11"], "Dyson V11") is not none
expect key("Pokémon GO Plus") == key("pokemon go plus")

// The proofs that a part fits go by `key`, so they can't tell if it confuses two models.
test "models that differ in a letter, a digit or a sign have different keys" {
  different = [
    "V1", "V10", "V11", "V1.1", "V11+", "V11s", "V110", "V01", "11V", "W11", "Dyson V11",
    "Dyson V11 Absolute", "Dyson V11 Absolute Extra Pro", "Dyson V11 Absolute Extra Plus", "小米",
    "华为",
  ]

  expect Set.of(different.map(model => key(model))).size == different.size
}

test "no blank character tells two models apart" {
  for code in 0..=0xffff {
    gap = "{Char.of(code) else continue}"
    if gap.is_blank() { expect key("{gap}Dyson{gap}V11{gap}") == key("DysonV11") }
  }
}
