import /site/src/samples { target_at }

fn with_a_box() -> Sky {
  Sky([], ["M110", "M1", "Box, The"].map(name => target_at(0.0, 0.0, name)))
}

fn offered(typed: Str, listed: List<Text> = []) -> List<(Text, List<Text>)> {
  offers_for(with_a_box(), typed, listed).map(offer => (offer.label, offer.adds))
}

test "an offer adds one name, or each of a list, or none that's already listed" {
  expect offered("m 1") == [("M1", ["M1"])]
  expect offered("box, the; M99") == [("Box, The + M99", ["Box, The", "M99"])]
  expect offered("M1", listed: ["M1"]) == [("M1 (already listed)", []), ("M110", ["M110"])]
  expect offered("M99").is_empty()
}

fn splits(typed: Str) -> Bool { can_be_split(with_a_box(), typed) }

test splits {
  ""             => true
  "M1"           => true
  "Bo"           => true
  "Box"          => false
  "Box, T"       => false
  "Box, The, M1" => false
  "Box, M1"      => true
}
