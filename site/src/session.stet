// The web that's on the page, and everything that can be done to it.
import ./rules/patterns { Pattern }

pub var harp = Pattern.orb.woven(:moonrise)
