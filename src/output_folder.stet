// Replaces a build's folder whole or not at all, so that it never has tables from two builds.
import error
import file_trees { TreeWriter }
import io
import system

// Lists all that a build wrote, which is all that the next build may remove.
const manifest_name = ".coldtime-files"

// The folder has something in it that no build wrote.
pub data NotOurs { name: Text }

pub type Entry = folder(Text) | file(name: Text, contents: Text)

// `fill` is given a function that adds an entry. If it fails, nothing changes.
pub fn save<E>(folder: Path, fill: fn(fn(Entry) fails error.Error) fails E | error.Error) {
  options = system.TreeOptions {
    max_total_bytes: Size.largest(),
    max_entries: Size.largest(),
    mode: 0o666,
    replace_target: true,
  }

  file_trees.save_tree_with(folder, options, (edit tree) => {
    check_is_ours(folder)
    var manifest = ""
    fill(entry => {
      write(edit tree, entry)
      manifest.add("{entry.path()}\n")
    })

    write(edit tree, :file(manifest_name, manifest))

    // Someone may have saved a file there during a long build.
    check_is_ours(folder)
  })
}

fn Entry.path(self) -> Str {
  match self {
    :folder(name) | :file(name, _) => name
  }
}

fn write(edit tree: TreeWriter, entry: Entry) {
  match entry {
    :folder(name) => tree.add_folder(name)
    :file(name, contents) => tree.add_file(name, fill: add => add(contents))
  }
}

fn check_is_ours(folder: Path) {
  if not io.exists(folder) { return }
  manifest = io.read_text("{folder}/{manifest_name}") catch io.Error { reason: :missing, .. } { "" }
  ours = Set.of(manifest.lines().map(name => "{name}"))
  for entry in io.walk(folder, enter: name => ours.has(name)) {
    if entry.name != manifest_name and not ours.has(entry.name) {
      fail NotOurs { name: entry.name }
    }
  }
}
