// Finds the files of a tree on disk, which may be changing as it's read. This is a part of main,
// and not a module of its own, so that main is the only module that may use files.
part of main

// Tells a folder from another that has taken its place. A new one often gets a deleted one's inode.
data FolderId { device: Int, inode: Int, created: Int? }

fn id_of(folder: io.Folder) -> FolderId {
  stat = file_details.metadata_of(folder)
  created = match FileInfo.id_of(folder.handle) {
    :ok(identity) => identity.created
    :unsupported => none
    :failed(reason) => fail folder.error("", reason)
  }

  FolderId { device: stat.device, inode: stat.inode, created }
}

// What a walk has found, by its path from the top of the tree. `folder` is none for a file. A link
// counts as a file, as it does in git, and isn't followed.
data Entry { name: Text, folder: FolderId? }

fn Entry.is_folder(self) -> Bool { @folder is not none }

// io.walk and file_trees.walk won't do, since they pass over a folder that has disappeared.
fn walk_tree(top: Path) -> List<Entry> {
  // Every folder that's found is read, and nothing that's in one is lost.
  claim before read_folder(from, _) { from == top }
  claim if read_folder failed _ { fails }
  claim if succeeds {
    (any entry in result { entry.name == "" and entry.is_folder() })
      and (every entry in result {
        if entry.is_folder() { read_folder(found: entry) returned _ }
      })
      and every read_folder returned inside {
        every entry in inside { result.has(entry) }
      }
  }

  var entries: List<Entry> = [Entry { name: "", folder: id_of(io.Folder.open_to_read(top)) }]
  var done = 0
  while done < entries.size {
    if entries[done].is_folder() { entries.append(read_folder(top, entries[done])) }
    done += 1
  }

  entries
}

// Fails unless the folder that was found is in its place, both before and after it's read.
fn read_folder(top: Path, found: Entry) -> List<Entry> {
  path = top.inside(found.name) else top
  folder = open_found(path, found)
  var entries = Map<Text, Entry>()
  add_entries(edit entries, folder, found.name)

  // A subfolder is listed by name, and its id is looked up afterward. If it's renamed in between
  // and another takes its name, the id is the newcomer's, so `open_found` would notice nothing. A
  // second listing finds the original under its new name, and its files are still read.
  if entries.any((_, entry) => entry.is_folder()) { add_entries(edit entries, folder, found.name) }

  _ = open_found(path, found)
  entries.values().sorted_by(entry => entry.name[..])
}

fn open_found(path: Path, found: Entry) -> io.Folder {
  folder = io.Folder.open_to_read(path)
  if found.folder != id_of(folder) { fail io.error(path, :missing) }
  folder
}

// Adds the names that aren't in `entries` yet. io.list would leave out a subfolder that goes while
// it's listing, and io.list_names doesn't say which names are files, which are free to go.
fn add_entries(edit entries: Map<Text, Entry>, folder: io.Folder, folder_name: Str) {
  listing = match FileInfo.read_folder(folder.handle) {
    :ok(listing) => listing
    :failed(reason) => fail folder.error("", reason)
  }

  for listed in listing {
    own_name = listed.text()
    if tree.is_git_data([own_name]) or entries.has(own_name) { continue }

    // Some disks don't list kinds, and there a name that has gone may have been a folder.
    is_folder = listed.kind is :folder
      or listed.kind is :unknown and folder.stat(own_name)?.kind is none | some(:folder)
    entries[own_name] = Entry {
      name: if folder_name.is_empty() { own_name } else { "{folder_name}/{own_name}" },
      folder: if is_folder { id_of(folder.subfolder(own_name)) } else { none },
    }
  }
}

spec fn is_source(entry: Entry) -> Bool {
  not entry.is_folder() and not entry.name.parts('/').has(".git")
}

fn files_in(entries: [Entry]) -> List<Names> {
  claim tree.are_distinct_files(result)
  claim every file in result {
    any entry in entries { is_source(entry) and file == entry.name.parts('/') }
  }

  // No file is lost, unless it became a folder during the walk.
  claim every entry in entries {
    if is_source(entry) {
      any file in result { file == entry.name.parts('/') } or any other in entries {
        is_source(other)
          and tree.is_inside(tree.split_path(other.name), tree.split_path(entry.name))
      }
    }
  }

  tree.files_among(entries.filter_map(entry => {
    names = tree.split_path(entry.name)
    if entry.is_folder() or tree.is_git_data(names) { none } else { names }
  }))
}
