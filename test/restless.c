// A process that keeps changing as it's measured. It prints "ready", and ends when its input does.
// Usage: restless heap    has 512 MiB of heap, whose end keeps moving
//        restless exec    replaces its own program every 2 ms, from a second thread
//        restless relay   has no main thread, and each thread starts the next after 1 ms and ends
//        restless workers BYTES DELAY_MS   starts a worker every 20 ms, which lives for half a
//                         second, and sets both of its core limits after that delay
#include <err.h>
#include <poll.h>
#include <pthread.h>
#include <signal.h>
#include <stdio.h>
#include <stdlib.h>
#include <string.h>
#include <sys/mman.h>
#include <sys/resource.h>
#include <unistd.h>

static void say_ready(void) {
  puts("ready");
  fflush(stdout);
}

static void wait_or_end(int milliseconds) {
  if (poll(&(struct pollfd){0, POLLIN}, 1, milliseconds) > 0) _exit(0);
}

// The kernel hands out a map about a page at a time. Regions come and go below the heap, so that
// it's often the last one in a page.
static void move_heap(void) {
  for (int block = 0; block < 8192; block++) *(volatile char *)malloc(64 << 10) = 'h';
  say_ready();
  for (long turn = 0;; turn++) {
    void *blocks[4];
    for (int at = 0; at < 4; at++) blocks[at] = malloc(100000);
    for (int at = 0; at < 4; at++) free(blocks[at]);
    if (turn % 1000) continue;

    char *low = (char *)(1 << 24);
    munmap(low, 1 << 20);
    for (int at = 0; at < turn / 1000 % 6; at++) {
      mmap(low + (at << 17), 1, PROT_READ, MAP_PRIVATE | MAP_ANONYMOUS | MAP_FIXED, -1, 0);
    }
    wait_or_end(0);
  }
}

static void start_thread(void *(*work)(void *), void *argument) {
  pthread_t thread;
  if (pthread_create(&thread, NULL, work, argument)) errx(1, "no thread");
}

static void *replace_program(void *program) {
  wait_or_end(2);
  execl(program, program, "exec", "again", NULL);
  err(1, "exec");
}

static void *relay(void *unused) {
  pthread_detach(pthread_self());
  wait_or_end(1);
  start_thread(relay, NULL);
  return NULL;
}

static void start_workers(rlim_t limit, int delay) {
  signal(SIGCHLD, SIG_IGN);
  say_ready();
  do wait_or_end(20); while (fork());
  wait_or_end(delay);
  setrlimit(RLIMIT_CORE, &(struct rlimit){limit, limit});
  wait_or_end(500);
  _exit(0);
}

int main(int count, char **arguments) {
  if (!strcmp(arguments[1], "workers")) start_workers(atol(arguments[2]), atoi(arguments[3]));
  if (!strcmp(arguments[1], "heap")) move_heap();
  if (count == 2) say_ready();
  start_thread(strcmp(arguments[1], "exec") ? relay : replace_program, arguments[0]);
  if (!strcmp(arguments[1], "relay")) pthread_exit(NULL);
  for (;;) pause();
}
