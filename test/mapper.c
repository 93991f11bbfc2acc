// A small process with one mapping, for the scripts to measure and crash.
// Usage: mapper BYTES PROTECTION FLAGS FILE STEP..., where FILE is "" for anonymous memory.
#include <err.h>
#include <fcntl.h>
#include <stdio.h>
#include <stdlib.h>
#include <string.h>
#include <sys/mman.h>
#include <unistd.h>

static void wait_for_script(void) {
  puts("ready");
  fflush(stdout);
  getchar();
}

int main(int count, char **arguments) {
  size_t size = atol(arguments[1]);
  int protection = atoi(arguments[2]), flags = atoi(arguments[3]), file = -1;
  if (*arguments[4]) {
    file = open(arguments[4], O_RDWR);
  } else {
    flags |= MAP_ANONYMOUS;
  }

  char *memory = mmap(NULL, size, protection, flags, file, 0);
  if (memory == MAP_FAILED) err(1, "mmap");

  for (char **step = arguments + 5; step < arguments + count; step++) {
    if (!strcmp(*step, "fill")) memset(memory, 'c', size);
    else if (!strcmp(*step, "write")) memory[0] = 'c';
    else if (!strcmp(*step, "discard")) madvise(memory, size, MADV_DONTNEED);
    else if (!strcmp(*step, "no-access")) mprotect(memory, size, PROT_NONE);
    else if (!strcmp(*step, "read-only")) mprotect(memory, size, PROT_READ);
    else if (!strcmp(*step, "writable")) mprotect(memory, size, PROT_READ | PROT_WRITE);
    else if (!strcmp(*step, "wait")) wait_for_script();
    else errx(1, "unknown step %s", *step);
  }

  wait_for_script();
}
