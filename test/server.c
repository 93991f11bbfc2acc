// A server whose workers share its cache. They all end when standard input does.
// Usage: server CACHE_MIB HEAP_MIB SPARSE_MIB. Sparse memory has one written byte in every 2 MiB.
// Each process takes orders by signal, and answers with a line:
//   SIGUSR1       starts a child, which answers with its ID from a folder of that name
//   SIGUSR2       starts a child every millisecond, until the next SIGUSR2 or the 3,000th
//   SIGRTMIN + n  grows by n times 10 MiB
#include <err.h>
#include <poll.h>
#include <signal.h>
#include <stdio.h>
#include <stdlib.h>
#include <sys/mman.h>
#include <sys/signalfd.h>
#include <sys/stat.h>
#include <unistd.h>

static char *map(size_t mib, int flags) {
  if (!mib) return NULL;
  char *memory = mmap(NULL, mib << 20, PROT_READ | PROT_WRITE, flags | MAP_ANONYMOUS, -1, 0);
  if (memory == MAP_FAILED) err(1, "mmap");
  return memory;
}

// Many small pages make a fork slow, and many page tables make it slower.
static void fill(size_t mib, int flags, size_t stride) {
  if (!mib) return;
  char *memory = map(mib, MAP_PRIVATE | flags);
  madvise(memory, mib << 20, MADV_NOHUGEPAGE);
  for (size_t at = 0; at < mib << 20; at += stride) memory[at] = 'h';
}

static void answer(const char *line) {
  puts(line);
  fflush(stdout);
}

int main(int count, char **arguments) {
  map(atol(arguments[1]), MAP_SHARED);

  fill(atol(arguments[2]), 0, 4096);
  fill(atol(arguments[3]), MAP_NORESERVE, 2 << 20);

  sigset_t orders;
  sigemptyset(&orders);
  sigaddset(&orders, SIGUSR1);
  sigaddset(&orders, SIGUSR2);
  for (int number = SIGRTMIN; number <= SIGRTMAX; number++) sigaddset(&orders, number);
  sigprocmask(SIG_BLOCK, &orders, NULL);
  struct pollfd sources[] = {{0, POLLIN}, {signalfd(-1, &orders, 0), POLLIN}};
  answer("ready");

  for (int to_start = 0;;) {
    if (poll(sources, 2, to_start ? 1 : -1) == 0) {
      to_start = fork() ? to_start - 1 : 0;
      continue;
    }

    if (sources[0].revents) return 0;
    struct signalfd_siginfo order;
    if (read(sources[1].fd, &order, sizeof order) < 0) err(1, "read");
    if (order.ssi_signo == SIGUSR1) {
      if (fork()) continue;
      char name[16];
      sprintf(name, "%d", getpid());
      if (mkdir(name, 0700) || chdir(name)) err(1, "%s", name);
      answer(name);
    } else if (order.ssi_signo == SIGUSR2) {
      static int is_on;
      is_on = !is_on;
      to_start = is_on ? 3000 : 0;
      answer("ready");
    } else {
      *map(10 * (order.ssi_signo - SIGRTMIN), MAP_PRIVATE) = 'h';  // It's dumped only if written.
      answer("ready");
    }
  }
}
