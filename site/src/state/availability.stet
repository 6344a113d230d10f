// The hoist's availability, which is one figure for the whole page. It has its own place in the
// browser's storage, so it's no part of a version or of Undo, and damage to it costs nothing else.
import storage
import ../rules/output { Availability, full_availability }

live kept = storage.slot<Availability>("availability", full_availability)

pub live percent = @kept.value
pub live is_reduced = @percent < full_availability

pub fn set(to: Availability) { @kept.set(to) }
