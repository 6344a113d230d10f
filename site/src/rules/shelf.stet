// The versions that have been saved.
import json { Json }
import ./study { Study }
import ./trip { judge }

// A version keeps only what was entered. Its figures are always worked out afresh.
pub data Version is Json { key id: Int, name: Text, study: Study }

// An id is never used twice, so a deleted version can always be put back. `baseline` is the id of
// the one that the others are compared with.
pub data Shelf is Json { versions: List<Version>, next_id: Int, baseline: Int? = none }

pub table Refusal | reason: Str {
  not_accepted    | "Only an accepted trip can be saved."
  no_name         | "Give it a name."
  name_taken      | "Another version has that name."
}

pub fn Shelf.refusal(self, name: Str, study: Study) -> Refusal? {
  if judge(study.plan, study.shaft) is :refused(_) { return :not_accepted }
  if name.is_blank() { return :no_name }
  if @has_name(name) { :name_taken } else { none }
}

fn Shelf.has_name(self, name: Str) -> Bool { @versions.any(version => version.name == name) }

// Returns false if there's a `refusal`.
pub fn Shelf.save(edit self, name: Str, study: Study) -> Bool {
  spec is_new = every version in old @versions { version.name != name }
  claim result
    == (judge(study.plan, study.shaft) is :accepted(_) and is_new and not name.is_blank())
  claim if result {
    @versions == old @versions + [Version { id: old @next_id, name, study }]
  } else {
    identical(self, old self)
  }

  if @refusal(name, study) is not none { return false }
  @versions.push(Version { id: @next_id, name, study })
  @next_id += 1
  true
}

pub fn Shelf.unused_name(self) -> Text {
  var number = @next_id
  while @has_name("Version {number}") { number += 1 }
  "Version {number}"
}

pub fn Shelf.find(self, id: Int) -> Version? { @versions.first_where(version => version.id == id) }

pub fn Shelf.remove(edit self, id: Int) { @versions.retain(version => version.id != id) }

pub fn Shelf.put_back(edit self, take version: Version) {
  if @find(version.id) is not none { return }
  while @has_name(version.name) { version.name.add(" (restored)") }
  @versions.push(version)
}
