// Lists a tree with glibc's nftw. walk.c answers the port, in a sandbox that can only read.
// Nothing that it reports is believed until tree.stet has checked it.
import glue
import grants
import system

pub type Kind = folder | file | symlink | special

// Why an entry can't be planned for. The walk doesn't enter a folder that has one.
pub table Obstacle | reason: Str {
  unreadable       | "it couldn't be read"
  mount_point      | "something else is mounted on it"
  locked           | "it's immutable or append-only"
  changed          | "its hard links changed during the walk"
}

pub data Entry {
  path: List<u8>,  // As nftw reports it, so it begins with the walk's start.
  kind: Kind,
  obstacle: Obstacle? = none,
  device: u64 = 0,
  inode: u64 = 0,
  links: u64 = 1,
  blocks: u64 = 0,  // These are 512 bytes each.
  // In bytes. An empty file can have blocks, which are reserved or hold attributes.
  length: u64 = 0,
  modified_seconds: Int = 0,
  modified_nanoseconds: u32 = 0,
}

pub port Walk {
  // Returns `start` and then all that's below it, without following symbolic links. `folder` only
  // opens the sandbox, since its path would reach C as text and a name needn't be UTF-8.
  entries(folder: grants.Readable, start: [u8]) readonly -> List<Entry> fails glue.LibraryError
}

// Returns the path to walk from, for a folder as the operator named it. With "/." at its end, it
// has to be a folder, and it may be a link to one.
pub fn start_of(folder_name: Str) -> List<u8> { concat([system.raw_name_bytes(folder_name), "/."]) }
