// Finds a symbolic link that leads a path from below the root to outside it.
//
// The limits in package.stet already keep such a link from being followed, but they answer any look
// through it with advice for a programmer. They also hide all else that's outside the root. So this
// reads just the links below the root, and takes the rest of a path as it's written.
import file_details
import io
import system

// Linux follows no more than this in one path.
const max_links = 40

// The names that lead from / to a file.
type Names = List<Text>

// Returns the link's path below the root.
pub fn on_path_to(file: Path, root: Path) -> Text? {
  // If the variable is wrong, it's at least the same for two relative paths.
  working_folder = as_written([], Env.get("PWD") else "/")
  var walk = Walk {
    top: io.Folder.open_to_read(root),
    real_root: as_written([], io.real_path(root)),
    written_root: as_written(working_folder, root.display()),
  }

  _ = walk.follow(working_folder, file.display())
  walk.way_out
}

fn as_written(start: Names, path: Str) -> Names {
  var at = if path.starts_with("/") { Names() } else { start }
  for name in path.split('/') { step(edit at, name) }
  at
}

fn step(edit at: Names, name: Str) {
  match name {
    "" | "." => {}
    ".." => _ = at.pop()
    else => at.push(name)
  }
}

type Walk {
  top: io.Folder,
  real_root: Names,
  written_root: Names,
  links_followed: Int = 0,
  way_out: Text? = none,
}

// Returns where the path ends.
fn Walk.follow(edit self, take start: Names, path: Str) -> Names {
  var at = if path.starts_with("/") { Names() } else { start }
  for name in path.split('/') {
    if at == @written_root { at = copy @real_root }
    step(edit at, name)
    link = @below(at) else continue
    if @way_out is not none or @links_followed == max_links or not @is_link(link) { continue }

    @links_followed += 1
    target = system.decode_file_name(file_details.link_target_in(@top, link))
    step(edit at, "..")
    at = @follow(at, target)
    if @way_out is none and @below(at) is none { @way_out = link }
  }

  if at == @written_root { @real_root } else { at }
}

fn Walk.below(self, at: Names) -> Text? {
  if at.first_items(@real_root.size) == @real_root { at[@real_root.size..].join("/") } else { none }
}

// If it can't be looked up, then opening the record will say why.
fn Walk.is_link(self, path: Str) -> Bool {
  (@top.stat(path)?.kind is some(:link)) catch _ { false }
}
