// Rolls files up into the highest folders in which all of the files stand alike.
import ./syntax { Name }
import ./tree { Names, is_inside, is_within }

// How many active people answer for a file: none, just one, or more.
pub type Standing = unowned | one_person(Name) | several_people

// The top of the tree is the folder that has no names.
pub data Area { path: Names, is_folder: Bool, standing: Standing }

pub spec fn is_wholly(
  standing: Standing,
  folder: [Text],
  files: [Names],
  standings: [Standing],
) -> Bool {
  every file in 0..files.size {
    if is_inside(files[file], folder) { standings.get(file) == standing }
  }
}

// Whether the area is the file's highest folder that wholly stands as it does, or else the file.
// Only a file within `checked_folder` has a home, and it's never higher than `checked_folder`.
pub spec fn is_home(
  area: Area,
  file: Int,
  files: [Names],
  standings: [Standing],
  checked_folder: [Text],
) -> Bool {
  0 <= file < files.size
    and is_within(files[file], checked_folder)
    and checked_folder.is_prefix_of(area.path)
    and standings.get(file) == area.standing
    and if area.is_folder {
      is_inside(files[file], area.path) and is_wholly(area.standing, area.path, files, standings)
    } else {
      files[file] == area.path
    }
    and every depth in checked_folder.size..area.path.size {
      not is_wholly(area.standing, area.path[..depth], files, standings)
    }
}

pub spec fn unowned_total(areas: Map<Area, List<Int>>) -> Int {
  areas.entry_list().sum(entry => if entry.key.standing is :unowned { entry.value.size } else { 0 })
}

// How many of the files before `end` are within `checked_folder` and unowned.
pub spec fn unowned_before(
  end: Int,
  files: [Names],
  standings: [Standing],
  checked_folder: [Text],
) -> Int {
  range_list(0, min(end, files.size))
    .count(file => is_within(files[file], checked_folder) and standings.get(file) == :unowned)
}

// Gives the files of each area within `checked_folder`, in the order of `files`.
pub fn roll_up(
  files: [Names],
  standings: [Standing],
  checked_folder: [Text],
) -> Map<Area, List<Int>> {
  proved require files.size == standings.size

  // Every file within `checked_folder` is listed under its home, and only there.
  claim every file in 0..files.size {
    if is_within(files[file], checked_folder) {
      any _, listed in result { listed.has(file) }
    }
  }

  claim every area, listed in result {
    listed.size > 0
      and every file in listed { is_home(area, file, files, standings, checked_folder) }
  }

  // The counts add up, so no file is listed twice.
  claim result.values().sum(listed => listed.size)
    == files.count(file => is_within(file, checked_folder))
  claim unowned_total(result) == unowned_before(files.size, files, standings, checked_folder)

  // No folder is called unowned while somebody answers for a file in it.
  claim every area, _ in result {
    if area.is_folder and area.standing is :unowned {
      every file in 0..files.size {
        if is_inside(files[file], area.path) { standings[file] is :unowned }
      }
    }
  }

  folders = survey_folders(files, standings)
  var areas = Map<Area, List<Int>>()
  for file in 0..files.size {
    invariant every done in 0..file {
      if is_within(files[done], checked_folder) {
        any _, listed in areas { listed.has(done) }
      }
    }

    invariant every area, listed in areas {
      listed.size > 0
        and every each in listed { is_home(area, each, files, standings, checked_folder) }
    }

    invariant areas.values().sum(listed => listed.size)
      == files[..file].count(done => is_within(done, checked_folder))
    invariant unowned_total(areas) == unowned_before(file, files, standings, checked_folder)

    if is_within(files[file], checked_folder) {
      areas.get_or_insert(home(file, files, standings, checked_folder, folders), []).push(file)
    }
  }

  areas
}

// A folder is mixed if any of its files stands differently from the first.
type Folder { first_file: Int, is_mixed: Bool }

spec fn is_surveyed(
  folders: Map<[Text], Folder>,
  path: [Text],
  file: Int,
  standings: [Standing],
) -> Bool {
  folders.get(path) is some(folder)
    and (folder.is_mixed or standings.get(folder.first_file) == standings.get(file))
}

spec fn is_survey(
  folders: Map<[Text], Folder>,
  files: [Names],
  standings: [Standing],
  count: Int,
) -> Bool {
  (every path, folder in folders {
    0 <= folder.first_file < min(files.size, standings.size)
      and is_inside(files[folder.first_file], path)
      and if folder.is_mixed {
        not is_wholly(standings[folder.first_file], path, files, standings)
      }
  })
    and every file in 0..min(count, files.size) {
      every depth in 0..files[file].size {
        is_surveyed(folders, files[file][..depth], file, standings)
      }
    }
}

// The keys borrow from `files`, since copies would take memory as the square of a path's depth.
fn survey_folders(files: [Names], standings: [Standing]) -> Map<[Text], Folder> {
  proved require files.size == standings.size
  claim is_survey(result, files, standings, files.size)

  var folders = Map<[Text], Folder>()
  for file, names in files {
    invariant is_survey(folders, files, standings, file)

    for depth in 0..names.size {
      invariant is_survey(folders, files, standings, file)
      invariant every above in 0..depth { is_surveyed(folders, names[..above], file, standings) }

      edit folder =
        folders.get_or_insert(names[..depth], Folder { first_file: file, is_mixed: false })
      if standings[folder.first_file] != standings[file] { folder.is_mixed = true }
    }
  }

  folders
}

fn home(
  file: Int,
  files: [Names],
  standings: [Standing],
  checked_folder: [Text],
  folders: Map<[Text], Folder>,
) -> Area {
  proved require 0 <= file < files.size == standings.size, is_within(files[file], checked_folder)
  proved require is_survey(folders, files, standings, files.size)
  claim is_home(result, file, files, standings, checked_folder)

  names = files[file]
  standing = standings[file]
  for depth in checked_folder.size..names.size {
    if not folders[names[..depth]].is_mixed {
      return Area { path: names[..depth], is_folder: true, standing }
    }
  }

  Area { path: names, is_folder: false, standing }
}

// The path as the report shows it, in which a folder ends with a slash, as /docs/ does. It isn't a
// pattern, since nothing is escaped.
pub fn Area.text(self) -> Text {
  tree.path_text(@path) + if @is_folder and not @path.is_empty() { "/" } else { "" }
}
