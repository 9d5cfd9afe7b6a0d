// Uses the library as another project would, through crosswind.stet alone.
import crosswind { History, Reading, Restrictions, Site }

const site_json: Str = embed "../example/site.json"

test "another project can get advice" {
  now = Clock.now().round_down(1m)
  var history = History()
  history.add_wind("midspan_south", now, Reading { sustained: 19, gust: 24, from: 30 })
  crosswind.add_winds(edit history, "time,sensor,speed,gust,from\n{now},midspan_north,30,35,30")
  crosswind.add_pavements(edit history, "time,direction,pavement\n{now},to_asia,wet")

  barred: Restrictions = Map.of_pairs([("to_asia", ["motorcycle"]), ("to_europe", [])])
  advice = crosswind.advise(Site.from_json(site_json), history, barred, now)
  expect advice.directions.map(direction => direction.classes.map(class => class.action))
    == [[:stay_closed, :close, :stay_open_unconfirmed], [:close, :close, :close]]
}

test "the library believes a last row with no line ending, even one of several lines" {
  now = Clock.now().round_down(1m)
  var history = History()
  crosswind.add_winds(edit history, "time,sensor,speed,gust,from,note\n{now},a,30,35,30,\"b\nc\"")
  crosswind.add_pavements(edit history, "time,direction,pavement,note\n{now},a,icy,\"b\nc\"")
  expect history.winds.has("a") and history.pavements.has("a")
}

test "another project can replay its readings" {
  site = Site.from_json(site_json)
  now = Clock.now().round_down(1m)
  var history = History()
  history.add_wind("midspan_south", now - 1h, Reading { sustained: 7, gust: 8, from: 30 })

  open: Restrictions = Map.of_pairs([("to_asia", []), ("to_europe", [])])
  replay = crosswind.replay(site, history, open, now - 2h, now)
  expect replay.changes.map(change => (change.at, change.action)) == [(now - 1h, :close)]
  expect replay.restrictions == Map.of_pairs([("to_asia", ["motorcycle"]), ("to_europe", [])])

  expect crosswind.replay(site, history, open, now, now - 1s) fails crosswind.BadSpan.backward
  expect crosswind.replay(
    site,
    history,
    open,
    now - 24h * 366,
    now,
  ) fails crosswind.BadSpan.too_long
  expect crosswind.replay(
    site,
    history,
    Map(),
    now,
    now,
  ) fails crosswind.Mismatch.missing_direction("to_asia")
}

test "another project can say how often its pavement stations report" {
  pavement_minutes: crosswind.PavementMinutes = 10
  site = Site { ..Site.from_json(site_json), pavement_minutes }
  hour = Clock.now().round_down(1h)
  var history = History()
  history.add_pavement("to_asia", hour, :wet)

  open: Restrictions = Map.of_pairs([("to_asia", []), ("to_europe", [])])
  expect crosswind.advise(site, history, open, hour + 9m).directions[0].pavement == :wet
  expect crosswind.advise(site, history, open, hour + 10m).directions[0].pavement is none

  history.add_pavement("to_asia", hour + 3m, :icy)
  expect crosswind.advise(site, history, open, hour + 2m).directions[0].pavement == :wet
  expect crosswind.advise(site, history, open, hour + 9m).directions[0].pavement == :icy
}
