// What saving the editor's form does. An update turns into a copy if a report fixes the outline
// before a run is saved.
pub table Purpose | save_label: Str       | cancel_label: Str {
  add             | "Save draft"          | "Cancel"
  update          | "Save"                | "Cancel"
  keep_a_copy     | "Keep as a new draft" | "Discard these times"
}
