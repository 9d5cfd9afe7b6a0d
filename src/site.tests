import ./fixtures { example_site, example_site_json, truck }

// Returns why the example site is refused after one change to its text.
fn refusal(original: Str, changed: Str) -> Text {
  expect example_site_json.contains(original)
  _ = Site.from_json(example_site_json.replace(original, changed)) catch e { return "{e}" }
  "accepted"
}

test "the example site is read" {
  site = example_site()
  expect site.directions.map(direction => direction.name) == ["to_asia", "to_europe"]
  expect site.classes[1] == truck()
}

test "a sensor is sheltered only in its own sectors" {
  expect example_site().is_sheltered("west_tower", 30)
  expect not example_site().is_sheltered("west_tower", 210)
  expect not example_site().is_sheltered(each("east_tower", "midspan_north"), 30)
}

test "a sensor is sheltered in every one of its sectors, and not between them" {
  first = `{ "from": 10, "to": 50 }`
  others = `{ "from": 100, "to": 120 }, { "from": 350, "to": 5 }`
  site = Site.from_json(example_site_json.replace(first, "{first}, {others}"))
  expect site.is_sheltered("west_tower", each(10, 50, 100, 120, 350, 0, 5))
  expect not site.is_sheltered("west_tower", each(5.01, 50.01, 99.99, 120.01, 349.99))
}

test "a number that's out of range is refused" {
  expect refusal(`"deck_bearing": 120`, `"deck_bearing": 361`).contains("from 0 to 360")
  expect refusal(`"calm_minutes": 10`, `"calm_minutes": 0`).contains("calm_minutes")
  expect refusal(`"quorum": 2`, `"quorum": 0`).contains("quorum")
  expect refusal(`"peer_tolerance": 4`, `"peer_tolerance": -1`).contains("can't be negative")
}

test "limits that contradict each other are refused" {
  expect refusal(`"sustained": 11,`, `"sustained": 14.01,`).contains("limit for reopening")
  expect refusal(`"sustained": 20,`, `"sustained": 23,`).contains("from dry to wet to icy")
  expect refusal(`"sustained": 14,`, `"sustained": 19,`).contains("most to least vulnerable")
}

test "names that are repeated or unknown are refused" {
  expect refusal(`"name": "bus"`, `"name": "truck"`).contains("two classes")
  expect refusal("to_europe", "to_asia").contains("two directions")
  expect refusal("midspan_north", "midspan_south").contains("two sensors")
  expect refusal(`"midspan_south", "east`, `"west_tower", "east`).contains("a sensor twice")
  expect refusal(`"midspan_south", "east`, `"midspan", "east`).contains("isn't in `sensors`")
  expect refusal("sheltered_from", "shelterd_from").contains("shelterd_from")
}

test "a quorum that can never be met is refused" {
  expect refusal(`"quorum": 2`, `"quorum": 3`) == "accepted"
  expect refusal(`"quorum": 2`, `"quorum": 4`).contains("fewer sensors than the quorum")
}

test "the last direction is checked as the first is" {
  sensors = `["west_tower", "midspan_north", "east_tower"]`
  expect refusal(sensors, `["west_tower"]`).contains("fewer sensors than the quorum")
  expect refusal(sensors, `["west_tower", "midspan"]`).contains("isn't in `sensors`")
}

test "a calm may last a week, and no longer" {
  expect refusal(`"calm_minutes": 10`, `"calm_minutes": 10080`) == "accepted"
  expect refusal(`"calm_minutes": 10`, `"calm_minutes": 10081`).contains("calm_minutes")
}

test "pavement_minutes has to divide an hour, and is 1 if it's left out" {
  expect example_site().pavement_minutes == 1
  for minutes in -60..=120 {
    outcome = refusal(`"quorum"`, "\"pavement_minutes\": {minutes}, \"quorum\"")
    is_valid = minutes is 1..=6 | 10 | 12 | 15 | 20 | 30 | 60
    expect outcome.contains(if is_valid { "accepted" } else { "pavement_minutes" })
  }
}

test "limits on gusts may tie, but not cross" {
  // These raise a motorcycle's limit for reopening on ice to its limit for closing,
  expect refusal(`"gust": 8 `, `"gust": 11 `) == "accepted"
  expect refusal(`"gust": 8 `, `"gust": 11.01 `).contains("limit for reopening")

  // a bus's limit on ice to its limit in the wet,
  icy_bus = `"close": { "sustained": 15, "gust": `
  expect refusal("{icy_bus}20", "{icy_bus}25") == "accepted"
  expect refusal("{icy_bus}20", "{icy_bus}25.01").contains("from dry to wet to icy")

  // and a truck's limit on ice to a bus's.
  icy_truck = `"icy": { "close": { "sustained": 12, "gust": `
  expect refusal("{icy_truck}17", "{icy_truck}20") == "accepted"
  expect refusal("{icy_truck}17", "{icy_truck}20.01").contains("most to least vulnerable")
}

// The text of the items in one of the example's lists.
fn items_of(field: Str) -> Text {
  rest = example_site_json.cut_text("\"{field}\": [").1 else panic("the example has that field")
  rest.cut_text("\n  ]").0
}

test "a site needs a direction and a class" {
  expect refusal(items_of("directions"), "").contains("there has to be a direction")
  expect refusal(items_of("classes"), "").contains("can't be empty")
}
