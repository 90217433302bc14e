// A step that Undo can go back to: the web that's showing, and the one that's saved meanwhile.
import ./earlier { Entry }
import ./rules/piece { Piece }

pub type Version {
  pub readonly piece: Piece,
  // While `piece` is a link's web that hasn't been changed, this has the player's own.
  set_aside: Piece? = none,
  // Replaced webs that the browser had no room to list in Earlier webs.
  pub unlisted: List<Entry> = [],
}

pub fn Version.new(take own: Piece) -> Version { Version { piece: own } }

pub fn Version.is_visiting(self) -> Bool { @set_aside is not none }

pub fn Version.own(self) -> Piece { @set_aside else @piece }

// A replaced web stays the saved one until it's listed, so that it can't be lost.
pub fn Version.link_to_save(self) -> Text { @unlisted.first()?.link else @own().to_text() }

// The version after a tool's change. That makes a link's web the player's own, in place of theirs.
pub fn Version.changed_to(self, take piece: Piece) -> Version {
  if @is_visiting() { @replaced_by(piece) } else { Version { piece, unlisted: @unlisted } }
}

// The version once the player has another web. The one that they had then waits to be listed.
pub fn Version.replaced_by(self, take piece: Piece) -> Version {
  var unlisted = @unlisted
  if Entry.of(@own()) is some(entry) { unlisted.push(entry) }
  Version { piece, unlisted }
}

pub fn Version.visiting(self, take shared: Piece) -> Version {
  Version { piece: shared, set_aside: @own(), unlisted: @unlisted }
}

pub fn Version.after_visit(self) -> Version { Version { piece: @own(), unlisted: @unlisted } }
