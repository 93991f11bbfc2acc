// A small process whose oldest threads have exited, the main thread first.
// Usage: threads EXITED RUNNING. It prints "ready" once they have, and ends when its input does.
#include <err.h>
#include <pthread.h>
#include <stdio.h>
#include <stdlib.h>
#include <unistd.h>

static pthread_t threads[100];
static long exited, total;
static pthread_barrier_t all_started;

static void *work(void *argument) {
  long place = (long)argument;
  pthread_barrier_wait(&all_started);
  if (place < exited) pthread_exit(NULL);
  while (place > exited) pause();

  for (long older = 0; older < exited; older++) pthread_join(threads[older], NULL);
  puts("ready");
  fflush(stdout);
  getchar();
  exit(0);
}

int main(int count, char **arguments) {
  exited = atol(arguments[1]);
  total = exited + atol(arguments[2]);
  pthread_barrier_init(&all_started, NULL, total);

  pthread_attr_t small_stack;
  pthread_attr_init(&small_stack);
  pthread_attr_setstacksize(&small_stack, 256 << 10);
  threads[0] = pthread_self();
  for (long place = 1; place < total; place++) {
    if (pthread_create(&threads[place], &small_stack, work, (void *)place)) errx(1, "no thread");
  }

  work(0);
}
