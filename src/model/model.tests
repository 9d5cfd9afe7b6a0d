// A plain model of the advice. It works in half meters per second, and calls none of the library.
import ../advice { Action, ClassAdvice, DirectionAdvice, SensorStatus }
import ../cause { Cause, CitedReading }
import ../fixtures { noon }
import ../reopening { Need, Reopening }
import ../screening { Standing }
import ../vehicles { Pavement }
import ../wind { Speed, Wind }
import ./weather {
  Angle, Blow, Measurement, Minute, Scene, SensorIndex, Way, calm_minutes, class_names,
  closing_limits, sensor_names, shelter,
}

// A crosswind, or a limit on one.
data Across { mean: Int, gust: Int }

fn Across.reaches(self, limit: Across) -> Bool { @mean >= limit.mean or @gust >= limit.gust }

fn Across.to_wind(self) -> Wind {
  Wind { sustained: Speed.units(50 * @mean), gust: Speed.units(50 * @gust) }
}

fn Blow.across(self, blank: Measurement?) -> Across {
  mean = if blank == :mean { @mean + @gustiness } else { @mean }
  gust = if blank == :gust { @mean } else { @mean + @gustiness }
  halves = if blank == :bearing { Angle.right.halves_across } else { @angle.halves_across }
  Across { mean: mean * halves, gust: gust * halves }
}

// These match the weather's site.
const gust_allowance = 10   // A limit for gusts is this far above the one for the mean.
const reopening_margin = 6  // A limit for reopening is this far below the one for closing.
const peer_tolerance = 8

fn closing_limit(rank: Int, pavement: Pavement?) -> Across {
  mean = 2 * closing_limits[rank][Int(pavement else :icy)]
  Across { mean, gust: mean + gust_allowance }
}

fn reopening_limit(rank: Int, pavement: Pavement?) -> Across {
  closing = closing_limit(rank, pavement)
  Across { mean: closing.mean - reopening_margin, gust: closing.gust - reopening_margin }
}

// A reading whose gust is 0 is frozen, and is judged as if its row were missing.
fn Minute.across(self, sensor: SensorIndex) -> Across? {
  blow = try @blows[sensor]
  if blow.mean + blow.gustiness == 0 and @blanks[sensor] != :gust { return none }
  blow.across(@blanks[sensor])
}

fn Minute.is_sheltered(self, sensor: SensorIndex) -> Bool {
  @blanks[sensor] != :bearing and @blows[sensor] is some(blow) and shelter[sensor].has(blow.angle)
}

// Tries every group of the votes.
fn model_is_outvoted(mean: Int, votes: [Int], seats: Int) -> Bool {
  for members in 0..(1 << votes.size) {
    var group = List<Int>()
    for at, vote in votes {
      if ((members >> at) & 1) == 1 { group.push(vote) }
    }

    agrees = group.all(a => group.all(b => (a - b).abs() <= peer_tolerance))
    objects = group.all(vote => (vote - mean).abs() > peer_tolerance)
    if 2 * group.size > seats and agrees and objects { return true }
  }

  false
}

type Verdict = sheltered | outvoted | believed

// What one sensor showed, and what the model makes of it.
data Seen { sensor: SensorIndex, wind: Across, is_whole: Bool, verdict: Verdict }

// What one direction saw in one minute, in the order of its sensors.
data View {
  readings: List<Seen>,
  lacking: List<SensorIndex>,  // those with no whole reading
  pavement: Pavement?,
  quorum: Int,
}

fn model_view(minute: Minute, way: Way, quorum: Int) -> View {
  sensors = way.sensors()
  lacking =
    sensors.filter(sensor => minute.across(sensor) is none or minute.blanks[sensor] is not none)
  voters = sensors.filter(sensor => not lacking.has(sensor) and not minute.is_sheltered(sensor))
  votes = voters.filter_map(sensor => minute.across(sensor)?.mean)
  seats = voters.size + lacking.size

  readings = sensors.filter_map(sensor => {
    wind = try minute.across(sensor)
    verdict: Verdict = if minute.is_sheltered(sensor) {
      :sheltered
    } else if minute.blanks[sensor] != :mean and model_is_outvoted(wind.mean, votes, seats) {
      :outvoted
    } else {
      :believed
    }

    Seen { sensor, wind, is_whole: not lacking.has(sensor), verdict }
  })

  View { readings, lacking, pavement: minute.pavements[Int(way)], quorum }
}

fn View.trusted(self) -> List<Seen> {
  @readings.filter(seen => seen.is_whole and seen.verdict == :believed)
}

fn View.outvoted(self) -> List<Seen> {
  @readings.filter(seen => seen.is_whole and seen.verdict == :outvoted)
}

// The readings that can close a class.
fn View.heeded(self) -> List<Seen> {
  lacks_exposure = @trusted().size + @outvoted().size < @quorum
  @readings.filter(
    seen => seen.verdict == :believed or (seen.verdict == :sheltered and lacks_exposure)
  )
}

fn any_reaches(readings: [Seen], limit: Across) -> Bool {
  readings.any(seen => seen.wind.reaches(limit))
}

fn View.is_windy(self, rank: Int) -> Bool { any_reaches(@heeded(), closing_limit(rank, @pavement)) }

fn View.is_complete(self) -> Bool {
  @pavement is not none and @lacking.is_empty() and @trusted().size >= @quorum
}

fn View.is_calm(self, rank: Int) -> Bool {
  @is_complete() and not any_reaches(@trusted() + @outvoted(), reopening_limit(rank, @pavement))
}

fn View.leaves_doubt(self, rank: Int) -> Bool {
  not @is_complete() or any_reaches(@outvoted(), closing_limit(rank, @pavement))
}

// Returns "wind", "gap" or "waiting" for a minute in which the class is barred.
pub fn model_reason(scene: Scene, minute: Minute, direction: Size, rank: Int) -> Str {
  view = model_view(minute, Way.all[direction], scene.quorum)
  limit = reopening_limit(rank, view.pavement else :dry)
  if any_reaches(view.heeded() + view.outvoted(), limit) { return "wind" }
  if view.is_calm(rank) { "waiting" } else { "gap" }
}

fn View.reopening(self, rank: Int, wait: Int) -> Reopening {
  limit = reopening_limit(rank, @pavement)
  var needs = @lacking.map(sensor => Need.reading_from(sensor_names[sensor]))
  if @pavement is none { needs.push(:pavement_reading) }
  if @trusted().size < @quorum { needs.push(:more_trusted_sensors(@quorum - @trusted().size)) }
  if @heeded().any(seen => seen.wind.mean >= limit.mean) { needs.push(:lower_sustained_wind) }
  if @heeded().any(seen => seen.wind.gust >= limit.gust) { needs.push(:lower_gusts) }
  for seen in @outvoted() {
    if seen.wind.reaches(limit) { needs.push(:lower_wind_at(sensor_names[seen.sensor])) }
  }

  below = limit.to_wind()
  Reopening { below, calm_minutes: calm_minutes - wait, minutes_to_go: wait, needs }
}

fn View.crosswind(self) -> Wind? {
  mean = try @heeded().map(seen => seen.wind.mean).max()
  gust = try @heeded().map(seen => seen.wind.gust).max()
  Across { mean, gust }.to_wind()
}

fn View.standing(self, sensor: SensorIndex) -> Standing {
  seen = @readings.first_where(it => it.sensor == sensor) else return :silent
  wind = seen.wind.to_wind()
  match seen.verdict {
    :sheltered => if seen.is_whole { :sheltered(wind) } else { :sheltered_partial(wind) }
    :outvoted => if seen.is_whole { :outvoted(wind) } else { :silent }
    :believed => if seen.is_whole { :trusted(wind) } else { :partial(wind) }
  }
}

// Lives through the minutes in order. Returns how many calm ones are still to go, if it's barred.
fn Scene.model_wait(self, way: Way, rank: Int) -> Int? {
  var is_barred = @is_held(way, rank), run = 0
  for minute in reverse @minutes()[..calm_minutes] {
    view = model_view(minute, way, @quorum)
    run = if view.is_calm(rank) { run + 1 } else { 0 }
    if view.is_windy(rank) { is_barred = true }
    if run == calm_minutes { is_barred = false }
  }

  if is_barred { calm_minutes - run } else { none }
}

// Ranks those of the chosen readings that reach the class's closing limit, and returns the first.
fn Scene.model_cited(self, way: Way, rank: Int, among: fn(View) -> List<Seen>) -> CitedReading? {
  var found = List<CitedReading>()
  for age, minute in @minutes()[..calm_minutes] {
    view = model_view(minute, way, @quorum)
    limit = closing_limit(rank, view.pavement)
    for seen in among(view) {
      if not seen.wind.reaches(limit) { continue }
      found.push(CitedReading {
        at: noon() - 1m * age,
        sensor: sensor_names[seen.sensor],
        crosswind: seen.wind.to_wind(),
        pavement: view.pavement,
        limit: limit.to_wind(),
      })
    }
  }

  found.sort_by(cited => (noon() - cited.at, -cited.crosswind.gust.units))
  try found.first()
}

fn Scene.model_cause(self, way: Way, rank: Int, action: Action) -> Cause? {
  if action == :stay_open_unconfirmed {
    return :outvoted(try @model_cited(way, rank, view => view.outvoted()))
  }

  if action != :close { return none }
  if @model_cited(way, rank, view => view.heeded()) is some(cited) { return :reading(cited) }
  :held_by(if @in_force[Int(way)][2] { "bus" } else { "truck" })
}

fn Scene.model_class(self, way: Way, rank: Int, latest: View) -> ClassAdvice {
  wait = @model_wait(way, rank)
  action: Action = if @in_force[Int(way)][rank] {
    if wait is none { :reopen } else { :stay_closed }
  } else if wait is none {
    views = @minutes()[..calm_minutes].map(minute => model_view(minute, way, @quorum))
    if views.any(view => view.leaves_doubt(rank)) { :stay_open_unconfirmed } else { :stay_open }
  } else {
    :close
  }

  reopening = wait.map(minutes => latest.reopening(rank, minutes))
  ClassAdvice { name: class_names[rank], action, cause: @model_cause(way, rank, action), reopening }
}

pub fn model_direction(scene: Scene, way: Way) -> DirectionAdvice {
  latest = model_view(scene.minutes()[0], way, scene.quorum)
  DirectionAdvice {
    name: way.name,
    pavement: latest.pavement,
    crosswind: latest.crosswind(),
    sensors: way.sensors().map(sensor => SensorStatus {
      name: sensor_names[sensor],
      standing: latest.standing(sensor),
    }),
    classes: List.filled_by(3, rank => scene.model_class(way, rank, latest)),
  }
}
