// A state folder that's held open, whatever its name comes to mean.
import io
import system

pub type Place {
  pub readonly real_path: Text,  // Where it was found.
  pub readonly folder: io.Folder,
  stat: io.Stat,
  base: Text?,  // Our own working folder's path at that time.
}

pub fn open(state: Path) -> Place {
  folder = io.Folder.open_to_edit(state)
  stat = folder.stat() else fail io.error(state, :missing)
  Place { real_path: io.real_path(state), folder, stat, base: own_folder() }
}

fn own_folder() -> Text? {
  io.real_path(".") catch _ { return none }
}

// What the name that it was opened by means to the next invocation, if our own working folder has
// been removed and made again.
pub fn Place.full_name(self, state: Path) -> Path {
  name = state.display()
  if not name.starts_with("/") and @base is some(base) and io.exists(system.any_path(base)) {
    return system.any_path("{base}/{name}")
  }

  state
}

pub fn Place.path(self) -> Path { system.any_path(@real_path) }

pub fn Place.is_same(self, other: Place) -> Bool { @stat.is_same_file(other.stat) }

// Whether the path is seen to lead to this folder. While it's held open, no other can get its
// device and inode, so one stat is enough. A folder that isn't held needs a `FolderId`.
pub fn Place.is_at(self, path: Path) -> Bool {
  found = io.stat(path) catch _ { return false }
  found is some(folder) and folder.is_same_file(@stat)
}
