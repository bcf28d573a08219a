// Several threads use one plan at once, and each has to get the answers for its own numbers.
#include <assert.h>
#include <pthread.h>
#include <stdio.h>
#include <string.h>
#include "dialplan.h"

enum { THREADS = 4, CALLS = 50000 };

static dialplan_Plan plan;

static dialplan_Bytes bytes(const char *text) { return (dialplan_Bytes){(const uint8_t *)text, strlen(text)}; }

static void *make_calls(void *argument) {
  int thread = *(int *)argument;
  for (int call = 0; call < CALLS; call++) {
    char dialed[32], expected[32];
    snprintf(dialed, sizeof dialed, "79%d%05d", thread, call);
    snprintf(expected, sizeof expected, "+442079%d%05d", thread, call);

    dialplan_Answer answer = dialplan_normalize(&plan, bytes("s/o"), bytes(dialed));
    assert(answer.outcome.kind == dialplan_Outcome_standard);
    dialplan_Text number = answer.outcome.standard.number;
    assert(number.size == strlen(expected) && !memcmp(number.data, expected, number.size));
    dialplan_drop_Answer(&answer);

    if (call % 1000) continue;
    dialplan_Findings findings = dialplan_check(&plan);
    assert(findings.loops.size == 1 && findings.unreachable.size == 0);
    dialplan_drop_Findings(&findings);
  }
  return NULL;
}

int main(void) {
  dialplan_PlanOrMistake compiled = dialplan_compile(bytes(
    "numbers\n 44 12 type national\n"
    "switch s\n origin o to a\n table a\n 2-9 8 add 4420 done\n 1 any to a\n"));
  assert(compiled.kind == dialplan_PlanOrMistake_ok);
  plan = compiled.ok;
  assert(!dialplan_Plan_table_name(&plan, -1).is_some && !dialplan_Plan_line_text(&plan, -1).is_some);

  pthread_t threads[THREADS];
  int numbers[THREADS];
  for (int i = 0; i < THREADS; i++) {
    numbers[i] = i;
    int error = pthread_create(&threads[i], NULL, make_calls, &numbers[i]);
    assert(!error);
  }
  for (int i = 0; i < THREADS; i++) pthread_join(threads[i], NULL);
  dialplan_drop_Plan(&plan);
}
