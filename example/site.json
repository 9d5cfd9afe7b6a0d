{
  "deck_bearing": 120,
  "calm_minutes": 10,
  "quorum": 2,
  "peer_tolerance": 4,
  "sensors": [
    { "name": "west_tower", "sheltered_from": [{ "from": 10, "to": 50 }] },
    { "name": "east_tower", "sheltered_from": [{ "from": 190, "to": 230 }] },
    { "name": "midspan_north" },
    { "name": "midspan_south" }
  ],
  "directions": [
    { "name": "to_asia", "sensors": ["west_tower", "midspan_south", "east_tower"] },
    { "name": "to_europe", "sensors": ["west_tower", "midspan_north", "east_tower"] }
  ],
  "classes": [
    {
      "name": "motorcycle",
      "dry": { "close": { "sustained": 14, "gust": 19 }, "reopen": { "sustained": 11, "gust": 16 } },
      "wet": { "close": { "sustained": 12, "gust": 17 }, "reopen": { "sustained": 9, "gust": 14 } },
      "icy": { "close": { "sustained": 6, "gust": 11 }, "reopen": { "sustained": 3, "gust": 8 } }
    },
    {
      "name": "truck",
      "dry": { "close": { "sustained": 18, "gust": 23 }, "reopen": { "sustained": 15, "gust": 20 } },
      "wet": { "close": { "sustained": 16, "gust": 21 }, "reopen": { "sustained": 13, "gust": 18 } },
      "icy": { "close": { "sustained": 12, "gust": 17 }, "reopen": { "sustained": 9, "gust": 14 } }
    },
    {
      "name": "bus",
      "dry": { "close": { "sustained": 22, "gust": 27 }, "reopen": { "sustained": 19, "gust": 24 } },
      "wet": { "close": { "sustained": 20, "gust": 25 }, "reopen": { "sustained": 17, "gust": 22 } },
      "icy": { "close": { "sustained": 15, "gust": 20 }, "reopen": { "sustained": 12, "gust": 17 } }
    }
  ]
}
