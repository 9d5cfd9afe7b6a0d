// Recommends which classes of vehicle may cross a bridge in the wind. Start at `advise`. This is
// all that another project can import, and each name is described where it's defined.
pub module

import csv
import ./src/advice
import ./src/cause
import ./src/evidence
import ./src/history
import ./src/history_csv
import ./src/reading
import ./src/reopening
import ./src/replaying
import ./src/screening
import ./src/site
import ./src/totals
import ./src/vehicles
import ./src/wind

// Gives the advice for the last whole minute at or before `at`.
pub fn advise(site: Site, history: History, restrictions: Restrictions, at: Moment) -> Advice
    fails Mismatch {
  claim same as advice.advise  // So all that's proved of that holds here.

  advice.advise(site, history, restrictions, at)
}

// Replays the minutes from the last whole one at or before `since` to the last at or before `at`,
// and follows each minute's advice. The restrictions are those in force going into the first.
pub fn replay(
  site: Site,
  history: History,
  restrictions: Restrictions,
  since: Moment,
  at: Moment,
) -> Replay fails Mismatch | BadSpan {
  claim same as replaying.replay

  replaying.replay(site, history, restrictions, since, at)
}

// Reads wind readings from CSV. If this fails, the rows before the bad one have been added.
pub fn add_winds(edit history: History, text: Str)
    fails csv.ParseError | csv.RecordError | RefusedRow {
  history_csv.add_winds(edit history, text)
}

// Reads pavement readings from CSV. If this fails, the rows before the bad one have been added.
pub fn add_pavements(edit history: History, text: Str)
    fails csv.ParseError | csv.RecordError | RefusedRow {
  history_csv.add_pavements(edit history, text)
}

// The site
pub type Site = site.Site
pub type CalmMinutes = site.CalmMinutes
pub type PavementMinutes = site.PavementMinutes
pub type Quorum = evidence.Quorum
pub type Sensor = site.Sensor
pub type Sector = wind.Sector
pub type Direction = site.Direction
pub type Classes = site.Classes
pub type Class = vehicles.Class
pub type Limits = vehicles.Limits

// The readings
pub type History = history.History
pub type Reading = reading.Reading
pub type Wind = wind.Wind
pub type Speed = wind.Speed
pub type Bearing = wind.Bearing
pub type Hundredths = wind.Hundredths
pub type Pavement = vehicles.Pavement
pub type Refusal = history.Refusal
pub type RefusedRow = history_csv.RefusedRow

// The advice
pub type Restrictions = advice.Restrictions
pub type Advice = advice.Advice
pub type DirectionAdvice = advice.DirectionAdvice
pub type ClassAdvice = advice.ClassAdvice
pub type Action = advice.Action
pub type Cause = cause.Cause
pub type CitedReading = cause.CitedReading
pub type Reopening = reopening.Reopening
pub type Need = reopening.Need
pub type SensorStatus = advice.SensorStatus
pub type Standing = screening.Standing
pub type Mismatch = advice.Mismatch

// The replay
pub type Replay = replaying.Replay
pub type Change = replaying.Change
pub type Totals = totals.Totals
pub type BadSpan = replaying.BadSpan
