// Keeps what a suite.csv held before it was replaced, as earlier-1.csv, earlier-2.csv and so on.
// The caller has to hold the folder's lock.
import file_details
import io

pub data LinkToCopy { name: Text }

// Saves these bytes with the original's permissions, under the first unused name. Returns the name.
pub fn add(folder: Path, original: Path, contents: [u8]) -> Text {
  var number = 1
  while io.exists("{folder}/{name_for(number)}") { number += 1 }

  // io.copy_file would narrow the permissions by the umask. The copy gets its name once it's whole,
  // so a run that's cut short can only leave a draft.
  draft: Path = "{folder}/.earlier.draft"
  io.remove(draft)
  io.stage(original, contents, at: draft)
  io.rename_new(draft, "{folder}/{name_for(number)}")
  name_for(number)
}

fn name_for(number: Int) -> Text { "earlier-{number}.csv" }

fn is_copy(name: Str) -> Bool {
  number = name.trim_prefix("earlier-").trim_suffix(".csv").to_int() else return false
  name == name_for(number)
}

// Fails if the table is a link to one of the folder's copies.
pub fn refuse_link(folder: Path, table: Path) {
  if file_details.metadata(table, follow: false)?.kind != :link { return }
  for name in io.list_names(folder) {
    if is_copy(name) and io.is_same_file(table, "{folder}/{name}") { fail LinkToCopy { name } }
  }
}
