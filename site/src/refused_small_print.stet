// Small print that's too long, which stays in its face's field to be shortened. It's no part of the
// design, so it isn't printed, saved, linked or undone.
import ./carton/design { Face }
import ./editor

// `kept` is the saved small print that `typed` was meant to replace.
data Entry { typed: Text, kept: Text }

var entries = Map<Face, Entry>()

task forget_outdated {
  restart on editor.design.wordings

  design = editor.design
  @entries.retain((face, entry) => entry.kept == design.wording(face).small_print)
}

pub fn has(face: Face) -> Bool { @entries.has(face) }
pub fn of(face: Face) -> Text? { @entries.get(face)?.typed }

pub fn hold(face: Face, typed: Str) {
  @entries[face] = Entry { typed, kept: editor.design.wording(face).small_print }
}

pub fn forget(face: Face) { _ = @entries.swap_remove(face) }
