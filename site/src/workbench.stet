// The study that's open, which is kept in the browser, and what follows from it.
import storage

import ./rules/sample
import ./rules/study { Study }

pub const sample_study = Study { title: "Insects in amber", matrix: sample.amber_insects }

live saved = storage.slot("study", sample_study)

pub live title = @saved.value.title
pub live features = @saved.value.matrix.features
pub live groups = @saved.value.matrix.groups
pub live matrix = @saved.value.matrix
