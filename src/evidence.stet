// What one minute's readings show for one direction: enough to close a class, enough to count
// toward reopening it, or neither.
import ./screening { Standing }
import ./vehicles { Class, Pavement }
import ./wind { Speed, Wind }

// How many trusted sensors it takes to call a minute calm.
pub type Quorum = Int where it >= 1

// There's a standing for each of the direction's sensors, whether or not it reported.
pub data Evidence { sensors: List<Standing>, pavement: Pavement? }

// One reading at the closing limit is enough, whatever else is missing.
pub fn Evidence.closes(self, class: Class, quorum: Quorum) -> Bool {
  limit = class.limits(@pavement).close
  @sensors.any(sensor => @heeded(sensor, quorum) is some(wind) and not wind.is_below(limit))
}

// Calm takes every sensor, a quorum that's trusted, and the lower limit for reopening.
pub fn Evidence.is_calm(self, class: Class, quorum: Quorum) -> Bool {
  @is_surely_below(class.limits(@pavement).reopen, quorum)
}

// Whether the minute leaves no doubt that an open class may stay open.
pub fn Evidence.is_clear(self, class: Class, quorum: Quorum) -> Bool {
  @is_surely_below(class.limits(@pavement).close, quorum)
}

// An outvoted reading counts here, since it may be a real local wind.
fn Evidence.is_surely_below(self, limit: Wind, quorum: Quorum) -> Bool {
  @is_complete(quorum)
    and not @sensors.any(
      sensor => sensor is :trusted(wind) | :outvoted(wind) and not wind.is_below(limit)
    )
}

// A quorum of the others can't stand in for a silent sensor, which may have been the windy one.
pub fn Evidence.is_complete(self, quorum: Quorum) -> Bool {
  @pavement is not none
    and not @sensors.any(sensor => sensor.is_gap())
    and @trusted_count() >= quorum
}

pub fn Evidence.trusted_count(self) -> Int { @sensors.count(sensor => sensor is :trusted(_)) }

// The highest sustained crosswind and the highest gust among the readings that are heeded.
pub fn Evidence.crosswind(self, quorum: Quorum) -> Wind? {
  claim every speed: Speed {
    (result is some(top) and top.sustained >= speed) == any sensor in @sensors {
      @heeded(sensor, quorum) is some(wind) and wind.sustained >= speed
    }
  }

  claim every speed: Speed {
    (result is some(top) and top.gust >= speed)
      == any sensor in @sensors { @heeded(sensor, quorum) is some(wind) and wind.gust >= speed }
  }

  winds = @sensors.filter_map(sensor => @heeded(sensor, quorum))
  Wind {
    sustained: try winds.map(wind => wind.sustained).max(),
    gust: try winds.map(wind => wind.gust).max(),
  }
}

// Returns a sensor's reading, unless it's set aside. A tower only hides wind, so when too few
// sensors are exposed, a sheltered one still shows that there's at least this much.
pub fn Evidence.heeded(self, sensor: Standing, quorum: Quorum) -> Wind? {
  match sensor {
    :trusted(wind) | :partial(wind) => wind
    :sheltered(wind) | :sheltered_partial(wind) if @exposed_count() < quorum => wind
    :sheltered(_) | :sheltered_partial(_) | :outvoted(_) | :silent => none
  }
}

fn Evidence.exposed_count(self) -> Int {
  @sensors.count(sensor => sensor is :trusted(_) | :outvoted(_))
}
