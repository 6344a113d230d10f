// Reads a stored shelf version by version, so that one that's damaged doesn't cost the rest.
import json
import ./shelf { Shelf, StoredShelf, Version }

// Returns none if there's no list of versions at all.
pub fn salvage(text: Str) -> Shelf? {
  stored = json.parse(text) catch _ { return none }
  var versions = List<Version>()
  for item in stored.at("versions").items() catch _ { return none } {
    versions.push(item.decode<Version>() catch _ { continue })
  }

  // A count that's too low has the versions numbered afresh.
  next_id = stored.at("next_id").as_int() else 1
  Shelf(StoredShelf { versions, next_id, baseline: stored.at("baseline").as_int() })
}
