// A plain model of the advice. It works in half meters per second, and calls none of the library.
import ../advice { Action, ClassAdvice, DirectionAdvice, SensorStatus }
import ../cause { Cause, CitedReading }
import ../fixtures { noon }
import ../reopening { Need, Reopening }
import ../screening { Standing }
import ../vehicles { Pavement }
import ../wind { Speed, Wind }
import ./weather {
  Blow, Measurement, Minute, Scene, SensorIndex, Way, calm_minutes, class_names, closing_limits,
  sensor_names, shelter,
}

fn Blow.mean_across(self) -> Int { @mean * @angle.halves_across }
fn Blow.gust_across(self) -> Int { (@mean + @gustiness) * @angle.halves_across }

// A crosswind.
data Across { mean: Int, gust: Int }

fn Blow.across(self, blank: Measurement? = none) -> Across {
  match blank {
    none => Across { mean: @mean_across(), gust: @gust_across() }
    some(:mean) => Across { mean: @gust_across(), gust: @gust_across() }
    some(:gust) => Across { mean: @mean_across(), gust: @mean_across() }
    some(:bearing) => Across { mean: 2 * @mean, gust: 2 * (@mean + @gustiness) }
  }
}

fn halves(mean: Int, gust: Int) -> Wind {
  Wind { sustained: Speed.units(50 * mean), gust: Speed.units(50 * gust) }
}

// What one direction saw in one minute.
data View {
  lacking: List<SensorIndex>,
  partial: Map<SensorIndex, Standing>,  // those that aren't outvoted
  trusted: List<Blow>,
  outvoted: Map<SensorIndex, Across>,  // those that are whole
  heeded: List<Across>,
  pavement: Pavement?,
  quorum: Int,
}

// A reading whose gust is 0 is judged as if its row were missing.
fn Minute.without_frozen(self) -> Minute {
  var minute = self
  for sensor, blow in @blows {
    if blow is some(it) and it.mean + it.gustiness == 0 and @blanks[sensor] != :gust {
      minute.blows[sensor] = none
    }
  }

  minute
}

fn model_view(reported: Minute, way: Way, quorum: Int) -> View {
  minute = reported.without_frozen()
  lacking = way.sensors()
    .filter(sensor => minute.blows[sensor] is none or minute.blanks[sensor] is not none)
  var exposed = List<Blow>(), sheltered = List<Blow>()
  for sensor in way.sensors() {
    if lacking.has(sensor) { continue }
    blow = minute.blows[sensor] else continue
    if shelter[sensor].has(blow.angle) { sheltered.push(blow) } else { exposed.push(blow) }
  }

  seats = exposed.size + lacking.size
  var partial = Map<SensorIndex, Standing>(), heeded = List<Across>()
  for sensor in lacking {
    blow = minute.blows[sensor] else continue
    blank = minute.blanks[sensor]
    wind = blow.across(blank)
    if blank != :bearing and shelter[sensor].has(blow.angle) {
      partial[sensor] = :sheltered_partial(halves(wind.mean, wind.gust))
      if exposed.size < quorum { heeded.push(wind) }
    } else if blank == :mean or not model_is_outvoted(wind.mean, exposed, seats) {
      partial[sensor] = :partial(halves(wind.mean, wind.gust))
      heeded.push(wind)
    }
  }

  trusted = exposed.filter(blow => not model_is_outvoted(blow.mean_across(), exposed, seats))
  whole = if exposed.size < quorum { trusted + sheltered } else { trusted }
  heeded += whole.map(blow => blow.across())

  var outvoted = Map<SensorIndex, Across>()
  for sensor in way.sensors() {
    blow = minute.blows[sensor] else continue
    if lacking.has(sensor) or shelter[sensor].has(blow.angle) or trusted.has(blow) { continue }
    outvoted[sensor] = blow.across()
  }

  View { lacking, partial, trusted, outvoted, heeded, pavement: minute.pavements[Int(way)], quorum }
}

fn View.closing_limit(self, rank: Int) -> Int { 2 * closing_limits[rank][Int(@pavement else :icy)] }

fn View.is_windy(self, rank: Int) -> Bool {
  limit = @closing_limit(rank)
  @heeded.any(wind => wind.mean >= limit or wind.gust >= limit + 10)
}

fn View.is_complete(self) -> Bool {
  @pavement is not none and @lacking.is_empty() and @trusted.size >= @quorum
}

fn View.is_calm(self, rank: Int) -> Bool {
  limit = @closing_limit(rank)
  @is_complete()
    and @trusted.all(blow => blow.mean_across() < limit - 6 and blow.gust_across() < limit + 4)
    and @outvoted.all((_, wind) => wind.mean < limit - 6 and wind.gust < limit + 4)
}

fn View.leaves_doubt(self, rank: Int) -> Bool {
  limit = @closing_limit(rank)
  not @is_complete() or @outvoted.any((_, wind) => wind.mean >= limit or wind.gust >= limit + 10)
}

// Returns "wind", "gap" or "waiting" for a minute in which the class is barred.
pub fn model_reason(scene: Scene, minute: Minute, direction: Size, rank: Int) -> Str {
  view = model_view(minute, Way.all[direction], scene.quorum)
  limit = 2 * closing_limits[rank][Int(view.pavement else :dry)]
  winds = view.heeded + view.outvoted.values()
  if winds.any(wind => wind.mean >= limit - 6 or wind.gust >= limit + 4) { return "wind" }
  if view.is_calm(rank) { "waiting" } else { "gap" }
}

fn View.reopening(self, rank: Int, wait: Int) -> Reopening {
  limit = @closing_limit(rank)
  var needs = @lacking.map(sensor => Need.reading_from(sensor_names[sensor]))
  if @pavement is none { needs.push(:pavement_reading) }
  if @trusted.size < @quorum { needs.push(:more_trusted_sensors(@quorum - @trusted.size)) }
  if @heeded.any(wind => wind.mean >= limit - 6) { needs.push(:lower_sustained_wind) }
  if @heeded.any(wind => wind.gust >= limit + 4) { needs.push(:lower_gusts) }
  for sensor, wind in @outvoted {
    if wind.mean >= limit - 6 or wind.gust >= limit + 4 {
      needs.push(:lower_wind_at(sensor_names[sensor]))
    }
  }

  below = halves(limit - 6, limit + 4)
  Reopening { below, calm_minutes: calm_minutes - wait, minutes_to_go: wait, needs }
}

fn View.crosswind(self) -> Wind? {
  mean = try @heeded.map(wind => wind.mean).max()
  gust = try @heeded.map(wind => wind.gust).max()
  halves(mean, gust)
}

fn View.standing(self, sensor: SensorIndex, reported: Blow?) -> Standing {
  if @partial.get(sensor) is some(standing) { return standing }
  blow = reported else return :silent
  if @lacking.has(sensor) { return :silent }
  wind = halves(blow.mean_across(), blow.gust_across())
  if shelter[sensor].has(blow.angle) { return :sheltered(wind) }
  if @trusted.has(blow) { :trusted(wind) } else { :outvoted(wind) }
}

// Tries every group of the exposed sensors.
fn model_is_outvoted(mean: Int, exposed: [Blow], seats: Int) -> Bool {
  for members in 0..(1 << exposed.size) {
    var group = List<Int>()
    for at, peer in exposed {
      if ((members >> at) & 1) == 1 { group.push(peer.mean_across()) }
    }

    agrees = group.all(a => group.all(b => (a - b).abs() <= 8))
    objects = group.all(vote => (vote - mean).abs() > 8)
    if 2 * group.size > seats and agrees and objects { return true }
  }

  false
}

// Lives through the minutes in order. Returns how many calm ones are still to go, if it's barred.
fn Scene.model_wait(self, way: Way, rank: Int) -> Int? {
  var is_barred = @is_held(way, rank), run = 0
  for minute in reverse @minutes()[..calm_minutes] {
    view = model_view(minute, way, @quorum)
    run = if view.is_calm(rank) { run + 1 } else { 0 }
    if view.is_windy(rank) { is_barred = true }
    if run == calm_minutes { is_barred = false }
  }

  if is_barred { calm_minutes - run } else { none }
}

// Ranks the readings that would close the class, or else the outvoted ones at its closing limit,
// and returns the first.
fn Scene.model_cited(self, way: Way, rank: Int, is_outvoted: Bool) -> CitedReading? {
  var found = List<CitedReading>()
  for age, minute in @minutes()[..calm_minutes] {
    view = model_view(minute, way, @quorum)
    limit = halves(view.closing_limit(rank), view.closing_limit(rank) + 10)
    lacks_exposure = view.trusted.size + view.outvoted.size < @quorum
    for sensor in way.sensors() {
      crosswind = match view.standing(sensor, minute.blows[sensor]) {
        :outvoted(wind) if is_outvoted => wind
        :trusted(wind) | :partial(wind) if not is_outvoted => wind
        :sheltered(wind) | :sheltered_partial(wind) if lacks_exposure and not is_outvoted => wind
        else => continue
      }

      if crosswind.sustained < limit.sustained and crosswind.gust < limit.gust { continue }
      found.push(CitedReading {
        at: noon() - 1m * age,
        sensor: sensor_names[sensor],
        crosswind,
        pavement: view.pavement,
        limit,
      })
    }
  }

  found.sort_by(cited => (noon() - cited.at, -cited.crosswind.gust.units))
  try found.first()
}

fn Scene.model_cause(self, way: Way, rank: Int, action: Action) -> Cause? {
  if action == :stay_open_unconfirmed {
    return :outvoted(try @model_cited(way, rank, is_outvoted: true))
  }

  if action != :close { return none }
  if @model_cited(way, rank, is_outvoted: false) is some(cited) { return :reading(cited) }
  :held_by(if @in_force[Int(way)][2] { "bus" } else { "truck" })
}

fn Scene.model_class(self, way: Way, rank: Int, latest: View) -> ClassAdvice {
  wait = @model_wait(way, rank)
  action: Action = if @in_force[Int(way)][rank] {
    if wait is none { :reopen } else { :stay_closed }
  } else if wait is none {
    views = @minutes()[..calm_minutes].map(minute => model_view(minute, way, @quorum))
    if views.any(view => view.leaves_doubt(rank)) { :stay_open_unconfirmed } else { :stay_open }
  } else {
    :close
  }

  reopening = wait.map(minutes => latest.reopening(rank, minutes))
  ClassAdvice { name: class_names[rank], action, cause: @model_cause(way, rank, action), reopening }
}

pub fn model_direction(scene: Scene, way: Way) -> DirectionAdvice {
  minute = scene.minutes()[0]
  latest = model_view(minute, way, scene.quorum)
  DirectionAdvice {
    name: way.name,
    pavement: latest.pavement,
    crosswind: latest.crosswind(),
    sensors: way.sensors().map(sensor => SensorStatus {
      name: sensor_names[sensor],
      standing: latest.standing(sensor, minute.blows[sensor]),
    }),
    classes: List.filled_by(3, rank => scene.model_class(way, rank, latest)),
  }
}
