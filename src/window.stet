// Decides from one direction's latest minutes whether a class is barred.
import ./evidence { Evidence, Quorum }
import ./vehicles { Class }

// As many minutes as reopening takes, with none left out. The latest is first, so a position is
// also how many minutes ago it was.
pub data Window { minutes: List<Evidence>, quorum: Quorum } where minutes.size >= 1

// An open class is barred by any minute in the window, and not just the latest, since it can't have
// had its calm minutes since. So the advice is the same if nobody asked in that very minute.
pub fn Window.bars(self, class: Class, is_held: Bool) -> Bool {
  claim if is_held {
    result == not @minutes.all(minute => minute.is_calm(class, @quorum))
  }

  claim if not is_held {
    result == @minutes.any(minute => minute.closes(class, @quorum))
  }

  if is_held {
    @calm_run(class) < @minutes.size
  } else {
    @minutes.any(minute => minute.closes(class, @quorum))
  }
}

// Any of the minutes could have closed an open class, so each of them has to leave no doubt.
pub fn Window.confirms(self, class: Class) -> Bool {
  @minutes.all(minute => minute.is_clear(class, @quorum))
}

// Counts the consecutive calm minutes that end with the latest.
pub fn Window.calm_run(self, class: Class) -> Size {
  claim result <= @minutes.size
  claim every age in 0..result { @minutes[age].is_calm(class, @quorum) }
  claim result == @minutes.size or not @minutes[result].is_calm(class, @quorum)

  @minutes.find_where(minute => not minute.is_calm(class, @quorum)) else @minutes.size
}

// Counts the consecutive minutes that end with the latest and leave no doubt.
pub fn Window.clear_run(self, class: Class) -> Size {
  @minutes.find_where(minute => not minute.is_clear(class, @quorum)) else @minutes.size
}

// Reopening takes stricter evidence than closing: no calm minute would close an open class.
pub proof fn calm_never_closes(minute: Evidence, class: Class, quorum: Quorum) {
  claim not (minute.is_calm(class, quorum) and minute.closes(class, quorum))
}
