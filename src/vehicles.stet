// The operator's crosswind limits for each class of vehicle.
import json { Json }
import ./wind { Wind }

pub type Pavement = dry | wet | icy

// A class is barred when the crosswind reaches `close`, and a minute is calm below `reopen`.
pub data Limits { close: Wind, reopen: Wind }
  where reopen.is_at_most(close), "a limit for reopening can't be above the one for closing"

pub fn Limits.is_at_most(self, other: Limits) -> Bool {
  @close.is_at_most(other.close) and @reopen.is_at_most(other.reopen)
}

pub data Class { name: Text, dry: Limits, wet: Limits, icy: Limits }
  where icy.is_at_most(wet) and wet.is_at_most(dry), "a limit can't rise from dry to wet to icy"

pub Class is Json

// Unknown pavement is taken as icy, so that losing a pavement sensor can't raise a limit.
pub fn Class.limits(self, pavement: Pavement?) -> Limits {
  match pavement {
    some(:dry) => @dry
    some(:wet) => @wet
    some(:icy) | none => @icy
  }
}

pub fn Class.is_as_vulnerable_as(self, other: Class) -> Bool {
  @dry.is_at_most(other.dry) and @wet.is_at_most(other.wet) and @icy.is_at_most(other.icy)
}
