// The maintainer's settings for the free tier.
import settings
import ./sketch { PageCount }

pub type WindowLength = Duration where it >= 1s

// A window keeps the length and the size that it began with, since its counts depend on them.
pub data Plan { window_length: WindowLength, sketch_pages: PageCount }

pub fn from_settings() -> Plan {
  length = settings.duration("WINDOW") else 24h
  Plan {
    window_length: WindowLength.of(length) else fail settings.invalid("WINDOW", "is under 1s"),
    sketch_pages: settings.int("SKETCH_KB", 1, sketch.max_pages) else 1024,
  }
}
