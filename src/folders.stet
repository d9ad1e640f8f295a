// Tells a run's working folder from another that takes its path. Unlike a `Place`, that isn't held
// open: its id is saved in the journal, and has to outlast the folder's removal and a restart.
import io
import json { Json }
import system

// A new folder often gets a removed one's inode, so `created` is kept too, if the disk gives it.
pub data FolderId { device: Int, inode: Int, created: Int? }

pub FolderId is Json

pub fn id_of(path: Path) -> FolderId {
  stat = io.stat(path) else fail io.error(path, :missing)
  FolderId { device: stat.device, inode: stat.inode, created: creation_time(path) }
}

fn creation_time(path: Path) -> Int? {
  // Commands can run in a folder that can't be listed.
  folder = io.Folder.open_to_read(path) catch io.Error { reason: :denied, .. } { return none }
  match FileInfo.id_of(folder.handle) {
    :ok(identity) => identity.created
    :unsupported => none
    :failed(cause) => fail io.error(path, cause)
  }
}

// A disk's device number can change at a restart, so it counts only if there's nothing better.
fn FolderId.matches(self, other: FolderId) -> Bool {
  has_times = @created is not none and other.created is not none
  @inode == other.inode
    and if has_times { @created == other.created } else { @device == other.device }
}

// Whether the path is seen to lead to this folder.
pub fn FolderId.is_at(self, path: Str) -> Bool {
  @matches(id_of(system.any_path(path)) catch _ { return false })
}
