// The commands that change the ledger. Each returns what to tell the user.
import ./input
import ./ledger { Ledger }
import ./sheet { Sheet }

// A license replaces any that has its id.
pub fn load_licenses(edit current: Ledger, sheets: [Sheet]) -> Text {
  loaded = input.licenses(sheets, edit current.names)
  added = loaded.count((id, _) => not current.licenses.has(id))
  changed = loaded.count((id, terms) => current.licenses.get(id) is some(was) and was != terms)
  for id, terms in loaded { current.licenses[id] = terms }
  "Read {loaded.size.with_noun("license", "licenses")}: {added} new, {changed} changed.\n"
}
