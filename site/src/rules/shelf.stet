// The versions that have been saved.
import json { Json }
import ./study { Study }
import ./trip { judge }

// A version keeps only what was entered. Its figures are always worked out afresh.
pub data Version is Json { key id: Int, name: Text, study: Study }

// `baseline` is the id of the version that the others are compared with. It outlasts that version's
// deletion, in case that's undone.
pub type Shelf {
  pub readonly versions: List<Version> = [],
  pub readonly next_id: Int = 1,
  pub readonly baseline: Int? = none,
}
  claim @versions.all_distinct(version => version.id)
  claim @versions.all_distinct(version => version.name)

  // So a new version never gets the id of a deleted one, or becomes the baseline by itself.
  claim every version in @versions { version.id < @next_id }
  claim if @baseline is some(id) { id < @next_id }
  claim every method { @next_id >= old @next_id }

// A shelf as the browser keeps it, where anything may have happened to it.
pub data StoredShelf is Json { versions: List<Version>, next_id: Int, baseline: Int? = none }

pub Shelf is StandIn {
  fn stand_in(self) -> StoredShelf {
    StoredShelf { versions: @versions, next_id: @next_id, baseline: @baseline }
  }

  fn from_stand_in(take stored: StoredShelf) -> Shelf? { Shelf(stored) }
}

// Nobody saves this often, so a higher count is damage, and might overflow.
const highest_count = 1_000_000_000_000

fn StoredShelf.is_sound(self) -> Bool {
  for i, version in @versions {
    if version.id >= @next_id { return false }
    if @versions[..i].any(it => it.id == version.id or it.name == version.name) { return false }
  }

  if @baseline is some(id) and id >= @next_id { return false }
  @next_id <= highest_count
}

// A shelf whose ids or names clash is numbered afresh, since refusing it would lose every version.
pub fn Shelf.new(stored: StoredShelf) -> Shelf {
  claim if stored.is_sound() { result.stand_in() == stored }
  claim result.versions.size == stored.versions.size
  claim every i, version in stored.versions { is_restored(result.versions[i], version) }

  if stored.is_sound() {
    return Shelf { versions: stored.versions, next_id: stored.next_id, baseline: stored.baseline }
  }

  var shelf = Shelf {}
  for at, version in stored.versions {
    invariant shelf.versions.size == at

    shelf.restore(Version { ..version, id: shelf.next_id })
  }

  if stored.versions.find_where(version => version.id == stored.baseline) is some(at) {
    shelf.compare_with(shelf.versions[at].id)
  }

  shelf
}

// Mending leaves alone whatever the page itself has stored.
pub proof fn reads_back(shelf: Shelf) {
  require shelf.next_id <= highest_count
  claim Shelf(shelf.stand_in()) == shelf
}

// It has the same study, though it may have had to take another id, or a longer name.
spec fn is_restored(kept: Version, original: Version) -> Bool {
  kept.study == original.study and kept.name.starts_with(original.name)
}

pub table Refusal | reason: Str {
  not_accepted    | "Only an accepted trip can be saved."
  no_name         | "Give it a name."
  name_taken      | "Another version has that name."
}

pub fn Shelf.refusal(self, name: Str, study: Study) -> Refusal? {
  if judge(study.plan, study.shaft) is :refused(_) { return :not_accepted }
  if name.is_blank() { return :no_name }
  if @has_name(name) { :name_taken } else { none }
}

fn Shelf.has_name(self, name: Str) -> Bool { @versions.any(version => version.name == name) }

// Returns false if there's a `refusal`.
pub fn Shelf.save(edit self, name: Str, study: Study) -> Bool {
  spec is_new = every version in old @versions { version.name != name }
  claim result
    == (judge(study.plan, study.shaft) is :accepted(_) and is_new and not name.is_blank())
  claim if result {
    @versions == old @versions + [Version { id: old @next_id, name, study }]
      and @baseline == old @baseline
  } else {
    identical(self, old self)
  }

  if @refusal(name, study) is not none { return false }
  @versions.push(Version { id: @next_id, name, study })
  @next_id += 1
  true
}

pub fn Shelf.unused_name(self) -> Text {
  claim every version in @versions { version.name != result }

  var number = @next_id
  while @has_name("Version {number}") { number += 1 }
  "Version {number}"
}

pub fn Shelf.find(self, id: Int) -> Version? {
  claim every version in @versions {
    if version.id == id { result == version }
  }

  claim (result is none) == every version in @versions { version.id != id }

  @versions.first_where(version => version.id == id)
}

// A version that another tab has just deleted can't be chosen.
pub fn Shelf.compare_with(edit self, id: Int?) {
  claim @baseline == if any version in @versions { version.id == id } { id } else { none }
  claim @versions == old @versions

  @baseline = if @versions.any(version => version.id == id) { id } else { none }
}

pub fn Shelf.remove(edit self, id: Int) {
  claim @versions == (old @versions).filter(version => version.id != id)
  claim @baseline == old @baseline

  // Deleting one version never takes another with it.
  claim @versions.size >= old @versions.size - 1

  @versions.retain(version => version.id != id)
}

// Its name may have been taken meanwhile. If the storage was cleared, so may its id.
pub fn Shelf.put_back(edit self, version: Version) {
  claim @baseline == old @baseline
  claim if (old @versions).has(version) {
    @versions == old @versions
  } else {
    has_gained(old self, @versions, version)
  }

  if not @versions.has(version) { @restore(version) }
}

// The version is added at the end. It keeps its id and its name wherever those are free.
spec fn has_gained(shelf: Shelf, versions: [Version], version: Version) -> Bool {
  added = versions.last() else return false
  is_id_free = version.id < shelf.next_id and every it in shelf.versions { it.id != version.id }
  is_name_free = every it in shelf.versions { it.name != version.name }
  versions == shelf.versions + [added]
    and is_restored(added, version)
    and added.id == (if is_id_free { version.id } else { shelf.next_id })
    and (added.name == version.name) == is_name_free
}

fn Shelf.restore(edit self, version: Version) {
  claim has_gained(old self, @versions, version) and @baseline == old @baseline

  var id = version.id, name = version.name
  if id >= @next_id or @find(id) is not none {
    id = @next_id
    @next_id += 1
  }

  while @has_name(name) { name.add(" (restored)") }

  @versions.push(Version { ..version, id, name })
}
