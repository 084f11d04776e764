// The one way in which the rules say no, to an edit, to a trait's text or to a file.

// `reason` is in words for the curator.
pub data Refusal { reason: Text }

// Says which cell was refused, for a paste or a file that has many.
pub fn Refusal.in_cell(self, group: Str, feature: Str) -> Refusal {
  Refusal { reason: "{feature} of {group}: {@reason}" }
}
