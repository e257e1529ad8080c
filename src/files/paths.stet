// Works out where a path leads, and what to call it from a folder.
part of files

// Returns the full path of the folder that a save would write in, which has to exist.
fn folder_of(path: Path) -> Text fails Problem {
  folder = system.any_path(parent_of(target_of(path)))
  details = io.stat(folder) catch e { fail unreadable(e) }
  if details?.kind != :folder {
    fail Problem { message: "there's no folder {folder.display()}" }
  }

  full_path(folder) catch e { fail unreadable(e) }
}

// `io.real_path` can leave a /./ in its answer, which would end up in a list's name.
fn full_path(path: Path) -> Text { io.real_path(path).replace("/./", "/") }

// Follows links, even to a file that doesn't exist yet. Whatever stops it is reported by the read.
fn target_of(path: Path) -> Text {
  full_path(path) catch e {
    if e.reason is not :missing { return path.display() }
    link = file_details.link_target(path) catch _ { return path.display() }
    target_of(system.any_path(path_from(parent_of(path.display()), system.decode_file_name(link))))
  }
}

// Returns the path that `name` stands for, to someone who's in `folder`.
fn path_from(folder: Str, name: Str) -> Text {
  if name.starts_with("/") { name } else { "{folder.trim_suffix("/")}/{name}" }
}

fn parent_of(path: Str) -> Str {
  match path.cut_last('/') {
    (_, none) => "."
    ("", _) => "/"
    (parent, _) => parent
  }
}

fn last_name(path: Str) -> Str { path.cut_last('/').1 else path }

// Names `path` from `folder`, if it's below that, or is reached by a link that is.
fn name_below(folder: Str, path: Str) -> ListName? {
  inside = path_from(folder, "")
  if target_of(system.any_path(path)).strip_prefix(inside) is some(name) {
    return ListName.of(name)
  }

  (parent, last) = (parent_of(path), last_name(path))
  if last is "" | "." | ".." { return none }
  if target_of(system.any_path(parent)) == folder { return last }
  "{try name_below(folder, parent)}/{last}"
}
