// A small shelf of parts, for trying the app.
import ../share/labels { Kind, Model }
import ./rows { Details, Part, use_as_described }

data Sample { tag: Text, kind: Kind, name: Text, shelf: Text, fits: List<Model> }

fn sample(tag: Str, kind: Kind, name: Str, shelf: Str, fits: Str) -> Sample {
  Sample { tag, kind, name, shelf, fits: fits.split_text(", ").list().map(model => Model(model)) }
}

const samples: List<Sample> = [
  sample("CH-01", :charger, "Dyson 30.45 V wall charger", "A1", "Dyson V10, Dyson V11, Dyson V15"),
  sample("CH-02", :charger, "Dyson 30.45 V wall charger", "A1", "Dyson V10, Dyson V11, Dyson V15"),
  sample("CH-03", :charger, "Dyson 26.1 V wall charger", "A1", "Dyson V7, Dyson V8"),
  sample("CH-04", :charger, "USB-C 65 W", "A2", "ThinkPad T14, Dell XPS 13, Steam Deck"),
  sample("CH-05", :charger, "Nintendo 39 W adapter", "A2", "Switch, Switch Lite, Switch OLED"),
  sample("CH-06", :charger, "MagSafe 3, 70 W", "A2", "MacBook Air M2, MacBook Air M3"),
  sample("CH-07", :charger, "Makita DC18RC rapid charger", "A3", "Makita DHP482, Makita DTD153"),
  sample("CH-08", :charger, "Oral-B charging base", "A3", "Oral-B Pro 3, Oral-B Genius X"),
  sample("BA-01", :battery, "Dyson click-in pack", "B1", "Dyson V11, Dyson V15"),
  sample("BA-02", :battery, "Makita 18 V 5 Ah", "B1", "Makita DHP482, Makita DTD153"),
  sample("BA-03", :battery, "DeWalt 20 V Max 4 Ah", "B1", "DeWalt DCD771, DeWalt DCF887"),
  sample("BA-04", :battery, "Canon LP-E17", "B2", "Canon EOS R50, Canon EOS 250D"),
  sample("BA-05", :battery, "GoPro Enduro", "B2", "GoPro Hero 11, GoPro Hero 12"),
  sample("RE-01", :remote, "Samsung smart remote", "C1", "Samsung CU7000, Samsung Q60C"),
  sample("RE-02", :remote, "LG Magic Remote", "C1", "LG OLED C3, LG UR8000"),
  sample("RE-03", :remote, "Alexa voice remote", "C1", "Fire TV Stick 4K, Fire TV Cube"),
  sample("RE-04", :remote, "Dyson fan remote", "C2", "Dyson AM07, Dyson TP07"),
  sample("CA-01", :cable, "Garmin charging clip", "D1", "Garmin Venu 2, Garmin Fenix 7"),
  sample("AC-01", :accessory, "Switch dock", "D2", "Switch, Switch OLED"),
]

// By tag. Their last checks are spread over the days before `now`, so that a few are due.
pub fn parts(now: Moment) -> Map<Text, Part> {
  claim every _, part in result { part.condition is :good }

  var by_tag = Map<Text, Part>()
  for index, it in samples {
    details = Details { name: it.name, fits: it.fits, shelf: it.shelf }
    use = use_as_described(it.kind, details)
    by_tag[it.tag] = Part { kind: it.kind, use, details, checked_at: now - 24h * (index * 5 % 17) }
  }

  by_tag
}
