// The maintainer's settings for the free tier.
import settings
import ./sketch { PageCount }

// The calls that a caller may make in a window, unless they have an `OwnLimit`.
pub type FreeLimit = Int where it >= 1

// The estimate at which a caller moves to the exact list. It refuses nobody.
pub type NearLimit = Int where it >= 1

pub type WindowLength = Duration where it >= 1s

const max_places = 10_000
pub type Places = Int where 1 <= it <= max_places

pub data Plan {
  free_limit: FreeLimit,
  near_limit: NearLimit,
  window_length: WindowLength,  // A window that's longer than this is cut short.

  // A window keeps the size that it began with, since its counts depend on it.
  sketch_pages: PageCount,
  list_places: Places,
}

pub fn from_settings() -> Plan {
  free_limit = settings.int("FREE_LIMIT", 1) else 1000
  length = settings.duration("WINDOW") else 24h
  Plan {
    free_limit,
    near_limit: settings.int("NEAR_LIMIT", 1, free_limit) else (free_limit - free_limit / 5),
    window_length: WindowLength.of(length) else fail settings.invalid("WINDOW", "is under 1s"),
    sketch_pages: settings.int("SKETCH_KB", 1, sketch.max_pages) else 1024,
    list_places: settings.int("LIST_PLACES", 1, max_places) else 1000,
  }
}
