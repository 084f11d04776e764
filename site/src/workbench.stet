// The study that's open, which is kept in the browser, and what follows from it.
import storage
import extra/undo

import ./rules/candidates
import ./rules/features { Feature }
import ./rules/look_alikes
import ./rules/refusal { Refusal }
import ./rules/sample
import ./rules/specimen_entry
import ./rules/study { Study }

const max_undo_steps = 200

pub const sample_study = Study { title: "Insects in amber", matrix: sample.amber_insects }

var history = undo.History<Study>.new(max_undo_steps)

// Undoing past another tab's change would erase that tab's work.
live saved = storage.slot("study", sample_study, on.outside_change: @history.clear())

pub live is_unreadable = @saved.is_unreadable
pub live title = @saved.value.title
pub live matrix = @saved.value.matrix
pub live features = @matrix.features
pub live groups = @matrix.groups
pub live look_alike_pairs = look_alikes.find(@matrix)
pub live first_question = @saved.value.first_question

pub live specimen = @saved.value.specimen
pub live hidden = @saved.value.hidden
pub live observed = @saved.value.observed()
pub live remaining = candidates.remaining(@matrix, @specimen)

pub live can_undo = @history.can_undo()
pub live can_redo = @history.can_redo()

// Makes and saves a change, as one step for Undo. If it fails, nothing is changed.
pub fn change<E>(make_change: fn(edit Study) fails E) fails E {
  var next = copy @saved.value
  make_change(edit next)
  if next == @saved.value { return }

  @history.record(@saved.value)
  @saved.set(next)
}

// Records a trait that's been typed for the specimen.
pub fn observe_typed(typed: Str, feature: Feature) fails Refusal {
  answers = specimen_entry.trait_after(typed, feature, @specimen)
  change(it => it.observe(feature.id, answers))
}

pub fn undo_change() {
  var current = copy @saved.value
  if @history.undo(edit current) { @saved.set(current) }
}

pub fn redo_change() {
  var current = copy @saved.value
  if @history.redo(edit current) { @saved.set(current) }
}
