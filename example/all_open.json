{
  "to_asia": [],
  "to_europe": []
}
