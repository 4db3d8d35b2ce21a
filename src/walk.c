// The C side of walk.stet.
// cc: -D_GNU_SOURCE
#include <errno.h>
#include <fcntl.h>
#include <ftw.h>
#include <string.h>
#include <sys/stat.h>
#include "stet.h"

// nftw reaches an entry by its whole path only once it has had to close the entry's folder. With
// this many open, that folder is far enough up that the path is shorter than PATH_MAX.
enum { open_folders = 256 };

// nftw gives its callback no pointer of ours, and walks may run on several threads.
static _Thread_local EntryList found;

static Kind kind_of(mode_t mode) {
  if (S_ISDIR(mode)) return Kind_folder;
  if (S_ISREG(mode)) return Kind_file;
  return S_ISLNK(mode) ? Kind_symlink : Kind_special;
}

static ObstacleOrNone obstacle(Obstacle value) {
  return (ObstacleOrNone){.is_some = true, .value = value};
}

// FTW_MOUNT would leave mount points out silently, and their folders would then look safe to
// remove. It also misses a bind mount, which has the same device. statx tells of both.
static ObstacleOrNone find_obstacle(const char *path, const struct stat *status, int level) {
  struct statx extra;
  if (statx(AT_FDCWD, path, AT_SYMLINK_NOFOLLOW | AT_NO_AUTOMOUNT, 0, &extra) != 0) {
    return obstacle(Obstacle_unreadable);
  }
  if (level > 0) {
    bool is_other_device = status->st_dev != found.data[0].device;
    if (is_other_device || (extra.stx_attributes & STATX_ATTR_MOUNT_ROOT)) {
      return obstacle(Obstacle_mount_point);
    }
  }
  if (extra.stx_attributes & (STATX_ATTR_IMMUTABLE | STATX_ATTR_APPEND)) {
    return obstacle(Obstacle_locked);
  }
  return (ObstacleOrNone){0};
}

static int visit(const char *path, const struct stat *status, int type, struct FTW *place) {
  Entry entry = {.path = stet_bytes(path, strlen(path))};
  if (type == FTW_NS) {  // There's no status to read.
    entry.kind_ = Kind_special;
    entry.obstacle = obstacle(Obstacle_unreadable);
  } else {
    entry.kind_ = kind_of(status->st_mode);
    entry.obstacle = find_obstacle(path, status, place->level);
    if (type == FTW_DNR && !entry.obstacle.is_some) entry.obstacle = obstacle(Obstacle_unreadable);
    entry.device = status->st_dev;
    entry.inode = status->st_ino;
    entry.links = status->st_nlink;
    entry.blocks = status->st_blocks;
    entry.modified_seconds = status->st_mtim.tv_sec;
    entry.modified_nanoseconds = status->st_mtim.tv_nsec;
  }
  stet_push(&found, entry);
  return type == FTW_D && entry.obstacle.is_some ? FTW_SKIP_SUBTREE : FTW_CONTINUE;
}

static StetOutcome walk_entries(Text folder, Bytes start, StetOutcome ok(EntryList result)) {
  (void)folder;
  Text path = stet_text((const char *)start.data, start.size);
  if (strlen(path.data) != path.size) return stet_fail("a path can't have a zero byte");

  found = (EntryList){0};
  if (nftw(path.data, visit, open_folders, FTW_PHYS | FTW_ACTIONRETVAL) != 0) {
    return stet_fail("%m");
  }
  return ok(found);
}
