// Runs walk.c on a folder, and prints each entry that it reports. A test can't count on being
// allowed to mount or lock anything, so the kernel's answers are changed for a few names.
#define _GNU_SOURCE
#include <fcntl.h>
#include <ftw.h>
#include <inttypes.h>
#include <string.h>
#include <sys/stat.h>
#include <unistd.h>

static int is_named(const char *path, const char *name) { return strcmp(basename(path), name) == 0; }

static int staged_statx(int at, const char *path, int flags, unsigned mask, struct statx *extra) {
  if (is_named(path, "staged-failure") || statx(at, path, flags, mask, extra) != 0) return -1;
  if (is_named(path, "staged-bind-mount")) extra->stx_attributes |= STATX_ATTR_MOUNT_ROOT;
  if (is_named(path, "staged-immutable")) extra->stx_attributes |= STATX_ATTR_IMMUTABLE;
  if (is_named(path, "staged-append-only")) extra->stx_attributes |= STATX_ATTR_APPEND;
  if (is_named(path, "staged-no-dump")) extra->stx_attributes |= STATX_ATTR_NODUMP;
  return 0;
}

// nftw has the folder open by now. Putting something else in its place makes reading it fail.
static void break_listing(const struct stat *folder) {
  int other = open("/dev/null", O_RDONLY);
  for (int fd = 3; fd < 64; fd++) {
    struct stat status;
    if (fstat(fd, &status) != 0) continue;
    if (status.st_dev == folder->st_dev && status.st_ino == folder->st_ino) dup2(other, fd);
  }
  close(other);
}

static int (*real_visit)(const char *, const struct stat *, int, struct FTW *);

static int staged_visit(const char *path, const struct stat *status, int type, struct FTW *place) {
  struct stat staged = *status;
  if (is_named(path, "staged-other-device")) staged.st_dev += 1;
  if (is_named(path, "staged-replaced") && place->level == 0) staged.st_ino += 1;
  if (is_named(path, "staged-no-status")) type = FTW_NS;
  if (is_named(path, "staged-failed-listing")) break_listing(status);
  return real_visit(path, &staged, type, place);
}

#define statx(...) staged_statx(__VA_ARGS__)
#define nftw(path, visit, ...) (real_visit = visit, nftw(path, staged_visit, __VA_ARGS__))
#include "walk.c"

static StetOutcome print_entries(EntryList entries) {
  const char *kinds[] = {"folder", "file", "symlink", "special"};
  const char *obstacles[] = {"unreadable", "mount_point", "locked"};
  for (Entry *entry = entries.data; entry < entries.data + entries.size; entry++) {
    printf("%s %s %" PRIu64 " %" PRIu64 " %" PRIu64 " %" PRIu64 " %" PRIu64 " %" PRId64 " %" PRIu32
           " %s%c",
           kinds[entry->kind_], entry->obstacle.is_some ? obstacles[entry->obstacle.value] : "none",
           entry->device, entry->inode, entry->links, entry->blocks, entry->length,
           entry->modified_seconds, entry->modified_nanoseconds, entry->path.data, 0);
  }
  return 0;
}

int main(int count, char **arguments) {
  if (count != 2) return 2;
  Text start = {arguments[1], strlen(arguments[1])};
  return walk_entries(start, start, print_entries);
}
