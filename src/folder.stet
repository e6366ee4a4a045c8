// A folder that `split` saved, as the code that reads it back sees it.
import io

// This gives access to the files, and decides nothing about them.
pub trait Folder {
  read(self, name: Str) -> List<u8> fails io.Error
  list_names(self) -> List<Text> fails io.Error

  // Whether this is an ordinary file, or a link to one in the same folder.
  is_file(self, name: Str) -> Bool fails io.Error
}

pub fn Folder.read_if_there(self, name: Str) -> List<u8>? {
  @read(name) catch io.Error { reason: :missing, .. } { none }
}

// What's wrong with a folder, and in which file, if it's in just one.
pub data Fault { file: Text?, message: Text }
