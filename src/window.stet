// Decides from one direction's latest minutes whether a class is barred.
import ./evidence { Evidence, Quorum }
import ./vehicles { Class }

// As many minutes as reopening takes, with none left out. The latest is first, so a position is
// also how many minutes ago it was.
pub data Window { minutes: List<Evidence>, quorum: Quorum } where minutes.size >= 1

// An open class is barred by any minute in the window, and not just the latest, since it can't have
// had its calm minutes since. So the advice is the same if nobody asked in that very minute.
pub fn Window.bars(self, class: Class, is_restricted: Bool) -> Bool {
  claim if is_restricted {
    result == not @minutes.all(minute => minute.is_calm(class, @quorum))
  }

  claim if not is_restricted {
    result == @minutes.any(minute => minute.closes(class, @quorum))
  }

  if is_restricted {
    @calm_minutes(class) < @minutes.size
  } else {
    @last_closing(class) is not none
  }
}

// Counts the consecutive calm minutes that end with the latest.
pub fn Window.calm_minutes(self, class: Class) -> Size {
  claim result <= @minutes.size
  claim every age in 0..result { @minutes[age].is_calm(class, @quorum) }
  claim result == @minutes.size or not @minutes[result].is_calm(class, @quorum)

  @minutes.find_where(minute => not minute.is_calm(class, @quorum)) else @minutes.size
}

// Returns how many minutes ago the wind last reached the class's closing limit.
pub fn Window.last_closing(self, class: Class) -> Size? {
  @minutes.find_where(minute => minute.closes(class, @quorum))
}

// Reopening takes stricter evidence than closing: no calm minute would close an open class.
pub proof fn calm_never_closes(minute: Evidence, class: Class, quorum: Quorum) {
  claim not (minute.is_calm(class, quorum) and minute.closes(class, quorum))
}

// Limits that are in order keep the classes in order, with no step that has to mend it.
pub proof fn bars_vulnerable_first(
  window: Window,
  vulnerable: Class,
  sturdy: Class,
  is_vulnerable_restricted: Bool,
  is_sturdy_restricted: Bool,
) {
  require vulnerable.is_as_vulnerable_as(sturdy)
  require is_vulnerable_restricted or not is_sturdy_restricted

  claim if window.bars(sturdy, is_sturdy_restricted) {
    window.bars(vulnerable, is_vulnerable_restricted)
  }

  prove every minute in window.minutes {
    (not minute.closes(sturdy, window.quorum) or minute.closes(vulnerable, window.quorum))
      and (not minute.is_calm(vulnerable, window.quorum) or minute.is_calm(sturdy, window.quorum))
      and not (minute.is_calm(vulnerable, window.quorum)
        and minute.closes(vulnerable, window.quorum))
  } by {
    minute_is_harder_on_vulnerable(minute, vulnerable, sturdy, window.quorum)
    calm_never_closes(minute, vulnerable, window.quorum)
  }
}

proof fn minute_is_harder_on_vulnerable(
  minute: Evidence,
  vulnerable: Class,
  sturdy: Class,
  quorum: Quorum,
) {
  require vulnerable.is_as_vulnerable_as(sturdy)

  claim if minute.closes(sturdy, quorum) { minute.closes(vulnerable, quorum) }
  claim if minute.is_calm(vulnerable, quorum) { minute.is_calm(sturdy, quorum) }
}
