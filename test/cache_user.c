// A small process that maps a shared cache of 4 MiB, full of the letter c.
// Usage: cache_user system-v|memfd|file|deleted-file read-only|read-write FILE
#define _GNU_SOURCE
#include <err.h>
#include <fcntl.h>
#include <stdio.h>
#include <string.h>
#include <sys/mman.h>
#include <sys/shm.h>
#include <unistd.h>

enum { SIZE = 4 << 20 };

static void *attach_segment(int is_read_only) {
  int segment = shmget(IPC_PRIVATE, SIZE, 0600);
  void *writer = memset(shmat(segment, NULL, 0), 'c', SIZE);
  void *cache = shmat(segment, NULL, is_read_only ? SHM_RDONLY : 0);
  shmdt(writer);
  shmctl(segment, IPC_RMID, NULL);
  return cache;
}

static void *map_file(int file, int is_read_only) {
  if (ftruncate(file, SIZE)) err(1, "ftruncate");
  munmap(memset(mmap(NULL, SIZE, PROT_WRITE, MAP_SHARED, file, 0), 'c', SIZE), SIZE);

  char name[40];
  sprintf(name, "/proc/self/fd/%d", file);
  return mmap(NULL, SIZE, PROT_READ, MAP_SHARED, open(name, is_read_only ? O_RDONLY : O_RDWR), 0);
}

int main(int count, char **arguments) {
  char *backing = arguments[1], *name = arguments[3];
  int is_read_only = !strcmp(arguments[2], "read-only");
  void *cache = !strcmp(backing, "system-v") ? attach_segment(is_read_only)
              : !strcmp(backing, "memfd")    ? map_file(memfd_create("cache", 0), is_read_only)
                                             : map_file(open(name, O_RDWR), is_read_only);
  if (cache == MAP_FAILED) err(1, "%s", backing);
  if (!strcmp(backing, "deleted-file")) unlink(name);

  puts("ready");
  fflush(stdout);
  getchar();
}
