// The C side of walk.stet.
// cc: -D_GNU_SOURCE
#include <errno.h>
#include <fcntl.h>
#include <ftw.h>
#include <string.h>
#include <sys/stat.h>
#include "stet.h"

// A folder and one of its subfolders are open at a time.
enum { open_folders = 2, flags = FTW_PHYS | FTW_ACTIONRETVAL };

// A subfolder that's removed just as nftw opens it fails the listing, so a failure may not repeat.
enum { tries = 3 };

// nftw gives its callbacks no pointer of ours, and walks may run on several threads.
static _Thread_local EntryList found;   // The start, and all that's in the folders listed so far.
static _Thread_local size_t listing;    // Where the folder that's being listed is in `found`.
static _Thread_local size_t found_end;  // Entries from here on are left from a failed listing.

static Kind kind_of(mode_t mode) {
  if (S_ISDIR(mode)) return Kind_folder;
  if (S_ISREG(mode)) return Kind_file;
  return S_ISLNK(mode) ? Kind_symlink : Kind_special;
}

static ObstacleOrNone obstacle(Obstacle value) {
  return (ObstacleOrNone){.is_some = true, .value = value};
}

// FTW_MOUNT would leave mount points out silently, and their folders would then look safe to
// remove. It also misses a bind mount, which has the same device. statx tells of both.
static ObstacleOrNone find_obstacle(const char *path, const struct stat *status, int level) {
  struct statx extra;
  if (statx(AT_FDCWD, path, AT_SYMLINK_NOFOLLOW | AT_NO_AUTOMOUNT, 0, &extra) != 0) {
    return obstacle(Obstacle_unreadable);
  }
  if (level > 0) {
    bool is_other_device = status->st_dev != found.data[0].device;
    if (is_other_device || (extra.stx_attributes & STATX_ATTR_MOUNT_ROOT)) {
      return obstacle(Obstacle_mount_point);
    }
  }
  if (extra.stx_attributes & (STATX_ATTR_IMMUTABLE | STATX_ATTR_APPEND)) {
    return obstacle(Obstacle_locked);
  }
  return (ObstacleOrNone){0};
}

// Reports an entry, and stays out of it.
static int report(const char *path, const struct stat *status, int type, struct FTW *place) {
  Entry entry = {.path = stet_bytes(path, strlen(path))};
  if (type == FTW_NS) {  // There's no status to read.
    entry.kind_ = Kind_special;
    entry.obstacle = obstacle(Obstacle_unreadable);
  } else {
    entry.kind_ = kind_of(status->st_mode);
    entry.obstacle = find_obstacle(path, status, place->level);
    if (type == FTW_DNR && !entry.obstacle.is_some) entry.obstacle = obstacle(Obstacle_unreadable);
    entry.device = status->st_dev;
    entry.inode = status->st_ino;
    entry.links = status->st_nlink;
    entry.blocks = status->st_blocks;
    entry.length = status->st_size;
    entry.modified_seconds = status->st_mtim.tv_sec;
    entry.modified_nanoseconds = status->st_mtim.tv_nsec;
  }
  if (found_end == found.size) stet_push(&found, entry);
  found.data[found_end++] = entry;
  return FTW_SKIP_SUBTREE;
}

// Enters the folder, if it's still the one that was reported, and reports what's directly in it.
static int visit(const char *path, const struct stat *status, int type, struct FTW *place) {
  Entry folder = found.data[listing];
  int next = FTW_CONTINUE;
  if (place->level > 0) {
    next = report(path, status, type, place);
  } else if (type != FTW_D || status->st_dev != folder.device || status->st_ino != folder.inode) {
    errno = ESTALE;
    return FTW_STOP;
  }
  errno = 0;
  return next;
}

// Reports all that's directly in a folder, or else none of it. nftw takes a failed readdir for the
// folder's end, and only leaves errno set. So it's given one folder at a time, and no later call
// can overwrite that.
static bool list_folder(size_t at) {
  Text path = stet_text((const char *)found.data[at].path.data, found.data[at].path.size);
  size_t first = found_end;
  listing = at;
  for (int tried = 0; tried < tries; tried++) {
    if (nftw(path.data, visit, open_folders, flags) == 0 && errno == 0) return true;
    found_end = first;
  }
  return false;
}

static StetOutcome walk_entries(Text folder, Bytes start, StetOutcome ok(EntryList result)) {
  (void)folder;
  Text path = stet_text((const char *)start.data, start.size);
  if (strlen(path.data) != path.size) return stet_fail("a path can't have a zero byte");

  found = (EntryList){0};
  found_end = 0;
  if (nftw(path.data, report, open_folders, flags) != 0) return stet_fail("%m");
  for (size_t at = 0; at < found_end; at++) {
    if (found.data[at].kind_ != Kind_folder || found.data[at].obstacle.is_some) continue;
    if (list_folder(at)) continue;
    if (at == 0) return stet_fail("%m");
    found.data[at].obstacle = obstacle(Obstacle_unreadable);
  }
  found.size = found_end;
  return ok(found);
}
