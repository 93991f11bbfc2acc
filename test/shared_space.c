// A small process with a 64 MiB shared cache, and a child in the same address space.
// It prints "ready" and then the child's ID. Both end when their input does.
#define _GNU_SOURCE
#include <err.h>
#include <sched.h>
#include <signal.h>
#include <stdio.h>
#include <sys/mman.h>
#include <unistd.h>

static _Alignas(16) char child_stack[64 << 10];

static int wait_for_script(void *unused) {
  char byte;
  return read(0, &byte, 1) < 0;
}

int main(void) {
  void *cache = mmap(NULL, 64 << 20, PROT_READ | PROT_WRITE, MAP_SHARED | MAP_ANONYMOUS, -1, 0);
  if (cache == MAP_FAILED) err(1, "mmap");

  int child = clone(wait_for_script, child_stack + sizeof child_stack, CLONE_VM | SIGCHLD, NULL);
  if (child < 0) err(1, "clone");

  printf("ready\n%d\n", child);
  fflush(stdout);
  return wait_for_script(NULL);
}
