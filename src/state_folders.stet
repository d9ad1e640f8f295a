// Who may use a state folder: one invocation at a time, and only if nobody else can write it.
import file_details
import io
import unix

pub type StateError = busy | untrusted | copied(original: Text) | left(successor: Text)

pub StateError is Shown {
  fn text(self) -> Text {
    match self {
      :busy => "another unwind is using the state folder"
      :untrusted => "the state folder has to be yours, and writable by nobody else"
      :copied(original) =>
        "the state folder is a copy of {original}, so remove it, and leave the cleanup to that one"
      :left(successor) => "this folder's run went on in {successor}, so finish its cleanup there. "
        + "If that's done, or that folder is gone, remove the journal in this one"
    }
  }
}

pub const journal_name = "journal"

pub fn journal_path(state: Path) -> Path { "{state}/{journal_name}" }

// Makes the folder if need be, and keeps other invocations out until the result is dropped.
pub fn lock(state: Path) -> io.Lock {
  io.make_private_folders(state)

  // A wrapper that was just killed may take a moment to let go.
  held = io.lock("{state}/", 2s) catch io.Error { reason: :busy, .. } { fail StateError.busy }

  check_trust(file_details.metadata_of(held.file))
  held
}

// Whoever can write a journal chooses the commands that recovery runs, and the variables that
// `values` sets in the user's shell.
pub fn is_trusted(folder: unix.Metadata) -> Bool {
  folder.user == Process.user() and (folder.mode & 0o022) == 0
}

pub fn check_trust(folder: unix.Metadata) {
  if not is_trusted(folder) { fail StateError.untrusted }
}
