import ./helpers { outside }

fn listed(features: Features) -> List<Text> { features.all.map(it => "{it.name} {it.numeral}") }

test "a feature keeps its numeral while others come and go" {
  var features = Features.of([outside("lid", :top), outside("dial", :front)])
  features.remove(12)
  features.add(outside("foot", :bottom))
  features.update(Feature { ..outside("knob", :front), numeral: 14 })
  expect listed(features) == ["knob 14", "foot 16"]
}

test "changing a feature that has been removed doesn't bring it back" {
  var features = Features.of([outside("lid", :top)])
  features.update(Feature { ..outside("knob", :front), numeral: 14 })
  features.remove(14)
  expect listed(features) == ["lid 12"]
}

test "saved features that share a numeral aren't read" {
  saved = json.encode(Features.of([outside("lid", :top), outside("dial", :front)]))
  expect json.try_decode<Features>(saved) is not none
  expect json.try_decode<Features>(saved.replace("14", "12")) is none
}

test "after the highest numeral there is, a new feature takes the lowest that's free" {
  highest = Int.max_value() - each(0, 1)
  saved = json.encode(Features.of([outside("lid", :top), outside("dial", :front)]))
  var features = json.decode<Features>(saved.replace("14", "{highest}"))
  features.add(outside("foot", :bottom))
  features.add(outside("vent", :left))
  expect listed(features) == ["lid 12", "foot 14", "vent 16", "dial {highest}"]
}
