// A small process with a region of each sort, for the scripts to look for in its dump.
// Usage: every_kind FOLDER, which it makes its files in. After "ready" it prints a line for each
// region, with its name, address and size, and the byte that fills it. A blank line ends them.
#define _GNU_SOURCE
#include <err.h>
#include <fcntl.h>
#include <stdio.h>
#include <stdlib.h>
#include <string.h>
#include <sys/mman.h>
#include <sys/shm.h>
#include <unistd.h>

enum { SIZE = 64 << 10, HUGE_SIZE = 2 << 20, WRITABLE = PROT_READ | PROT_WRITE };

extern char __executable_start[];
static char variables[SIZE];
static int next_byte = 'a';

static void describe(const char *name, void *start, size_t size, int byte) {
  if (start == MAP_FAILED) err(1, "%s", name);
  printf("%s %p %zu %d\n", name, start, size, byte);
}

static void *fill(const char *name, void *start) {
  describe(name, start, SIZE, next_byte);
  return memset(start, next_byte++, SIZE);
}

// The file is filled before it's mapped, so the process needn't write to the region.
static void *map_file(const char *name, int access, int protection, int flags) {
  FILE *file = fopen(name, "w");
  for (int count = 0; count < SIZE; count++) fputc(next_byte, file);
  fclose(file);
  return mmap(NULL, SIZE, protection, flags, open(name, access), 0);
}

static void untouched_file(const char *name, int access, int protection, int flags) {
  void *start = map_file(name, access, protection, flags);
  describe(name, start, SIZE, next_byte++);
}

// With no reservation, and no use, these need no pool of huge pages.
static void map_huge(const char *name, int flags) {
  flags |= MAP_ANONYMOUS | MAP_HUGETLB | MAP_NORESERVE;
  void *start = mmap(NULL, HUGE_SIZE, WRITABLE, flags, -1, 0);
  if (start != MAP_FAILED) describe(name, start, HUGE_SIZE, 0);
}

int main(int count, char **arguments) {
  int home = open(".", O_RDONLY);
  if (count != 2 || chdir(arguments[1])) errx(1, "no folder");
  puts("ready");

  char stack[SIZE];
  fill("stack", stack);
  fill("heap", malloc(SIZE));
  fill("variables", variables);
  fill("arena", mmap(NULL, SIZE, WRITABLE, MAP_PRIVATE | MAP_ANONYMOUS, -1, 0));
  fill("written-file", map_file("written-file", O_RDWR, WRITABLE, MAP_PRIVATE));
  madvise(fill("secrets", mmap(NULL, SIZE, WRITABLE, MAP_PRIVATE | MAP_ANONYMOUS, -1, 0)), SIZE,
          MADV_DONTDUMP);

  fill("anonymous-cache", mmap(NULL, SIZE, WRITABLE, MAP_SHARED | MAP_ANONYMOUS, -1, 0));
  int memfd = memfd_create("cache", 0);
  if (ftruncate(memfd, SIZE)) err(1, "memfd");
  fill("memfd", mmap(NULL, SIZE, WRITABLE, MAP_SHARED, memfd, 0));
  int segment = shmget(IPC_PRIVATE, SIZE, 0600);
  void *attached = shmat(segment, NULL, 0);
  shmctl(segment, IPC_RMID, NULL);
  fill("system-v", attached);

  untouched_file("constants", O_RDONLY, PROT_READ, MAP_PRIVATE);
  untouched_file("opened-read-only", O_RDONLY, PROT_READ, MAP_SHARED);
  untouched_file("table", O_RDWR, WRITABLE, MAP_SHARED);
  describe("elf-magic", __executable_start, 1, 0x7f);
  map_huge("huge-heap", MAP_PRIVATE);
  map_huge("huge-cache", MAP_SHARED);

  if (fchdir(home)) err(1, "fchdir");
  puts("");
  fflush(stdout);
  getchar();
}
