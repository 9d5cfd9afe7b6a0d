{
  "to_asia": ["motorcycle", "truck", "bus"],
  "to_europe": ["motorcycle", "truck"]
}
