// The list of webs that the player has replaced, which all tabs share.
//
// Each entry is stored by itself, under its link. So a web is never listed twice, no tab writes
// over what another has added, and damage to one entry spares the rest.
import json { Json }
import ./rules/piece { Piece, Summary }
import ./views/picture { Picture }

pub const most_entries = 24
pub const key_prefix = "earlier/"

pub data Entry { key link: Text, summary: Summary, picture: Picture }

// What's stored for an entry. A newer one has a higher rank.
data Record { rank: Int, picture: Picture }
Record is Json { is_saved = true }

data Ranked { rank: Int, entry: Entry }

// Gives none for a web that has nothing of the player's in it.
pub fn Entry.of(piece: Piece) -> Entry? {
  spans = piece.harp.web.spans.size
  if spans == 0 or piece.is_pattern() { return none }
  Entry {
    link: piece.to_text(),
    summary: Summary { scale: piece.scale, spans },
    picture: Picture.of(piece.harp),
  }
}

// The entries that can be read, from the newest.
pub fn entries() -> List<Entry> {
  read_all().sorted_by(it => it.rank).reversed().map(it => it.entry)
}

fn read_all() -> List<Ranked> { Storage.keys(:local).filter_map(key => read(key)) }

fn read(key: Str) -> Ranked? {
  link = try key.strip_prefix(key_prefix)
  record = try json.try_decode<Record>(try Storage.get(:local, key))
  Ranked {
    rank: record.rank,
    entry: Entry { link, summary: try Summary.parse(link), picture: record.picture },
  }
}

// Lists each in turn, and returns those that the browser wouldn't store.
pub fn add_all(waiting: [Entry]) -> List<Entry> {
  // No web is forgotten on the way.
  claim every entry in waiting { result.has(entry) or add(entry) returned true }

  var refused = List<Entry>()
  for entry in waiting {
    if not add(entry) { refused.push(entry) }
  }

  refused
}

// Puts an entry at the front, and returns whether the browser stored it.
fn add(entry: Entry) -> Bool {
  claim result == (write(link: entry.link) returned true)

  // Nothing makes way for an entry until it's stored, and it never pushes itself out.
  claim before erase(link) { write returned true and link != entry.link }

  others = read_all().filter(it => it.entry.link != entry.link)
  rank = (others.map(it => it.rank).max() else 0).checked_add(1) else return false
  if not write(entry.link, Record { rank, picture: entry.picture }) { return false }
  for other in pushed_out(others) { erase(other.entry.link) }
  true
}

pub fn remove(link: Str) { erase(link) }

// The entries that have to go when one more is put in front of them all.
fn pushed_out(listed: [Ranked]) -> List<Ranked> {
  // The list fills up before any goes, and then each that goes has a full list ahead of it.
  claim listed.size - result.size == min(listed.size, most_entries - 1)
  claim every gone in result {
    listed.has(gone) and listed.count(it => it.rank >= gone.rank) >= most_entries
  }

  oldest_first = listed.sorted_by(it => it.rank)
  excess = max(listed.size + 1 - most_entries, 0)
  prove every at in 0..excess {
    listed.count(it => it.rank >= oldest_first[at].rank) >= most_entries
  } by {
    prove oldest_first[at..].count(it => it.rank >= oldest_first[at].rank) == listed.size - at
  }

  oldest_first[..excess].list()
}

fn write(link: Str, record: Record) -> Bool {
  Storage.set(:local, key_prefix + link, json.encode(record))
}

fn erase(link: Str) { _ = Storage.set(:local, key_prefix + link, none) }
