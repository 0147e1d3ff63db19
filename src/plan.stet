// The maintainer's settings for the free tier.
import settings
import ./sketch { PageCount }

pub data Plan { sketch_pages: PageCount }

pub fn from_settings() -> Plan {
  Plan { sketch_pages: settings.int("SKETCH_KB", 1, sketch.max_pages) else 1024 }
}
