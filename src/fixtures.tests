// Values that several modules' tests share.
import time
import ./reading { Reading }
import ./site { Site }
import ./vehicles { Class, Limits }
import ./wind { Bearing, Speed, Wind }

pub fn steady(speed: Speed) -> Wind { Wind { sustained: speed, gust: speed } }

pub fn steady_from(from: Bearing, speed: Speed) -> Reading {
  Reading { sustained: speed, gust: speed, from }
}

// The limits for reopening are 3 lower than those for closing, and for gusts 5 higher.
fn limits(close: Speed) -> Limits {
  Limits {
    close: Wind { sustained: close, gust: close + 5 },
    reopen: Wind { sustained: close - 3, gust: close + 2 },
  }
}

pub fn class(name: Str, dry: Speed, wet: Speed, icy: Speed) -> Class {
  Class { name, dry: limits(dry), wet: limits(wet), icy: limits(icy) }
}

pub fn truck() -> Class { class("truck", dry: 18, wet: 16, icy: 12) }

pub const example_site_json: Str = embed "../example/site.json"

pub fn example_site() -> Site { Site.from_json(example_site_json) }

pub fn noon() -> Moment {
  time.parse("2027-01-07T12:00:00Z") else panic("that's a time")
}
