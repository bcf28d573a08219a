// A small billing job. The library says where each call went, and this program keeps the prices.
//
//     billing check PLAN [FIRST_DAY]  reports loops and unreachable rules
//     billing rate PLAN < RECORDS     prices each line of ORIGIN,NUMBER,SECONDS[,DAY]
//
// It exits with 0 if all is well, 1 if there's a finding or a record was set aside, and 2 if it
// couldn't do the job.
#define _POSIX_C_SOURCE 200809L
#include <inttypes.h>
#include <stdio.h>
#include <stdlib.h>
#include <string.h>
#include "dialplan.h"

enum { CLEAN, NEEDS_ATTENTION, FAILED };

// The library's texts have a size, and no zero byte after them. Print one with "%.*s".
#define TEXT(text) (int)(text).size, (text).data

typedef struct {
  const char *call_type;
  int pence_per_minute;
} Price;

static const Price prices[] = {
  {"free", 0},    {"internal", 0},       {"local", 2},    {"national", 4},
  {"mobile", 10}, {"international", 25}, {"premium", 80}, {"operator", 120},
};

static const Price *find_price(dialplan_Text call_type) {
  for (size_t i = 0; i < sizeof prices / sizeof *prices; i++) {
    const char *name = prices[i].call_type;
    if (strlen(name) == call_type.size && !memcmp(name, call_type.data, call_type.size)) return &prices[i];
  }
  return NULL;
}

static dialplan_Bytes bytes(const char *from, const char *to) {
  return (dialplan_Bytes){(const uint8_t *)from, (size_t)(to - from)};
}

// ---- Loading a plan ----

// Returns the file's contents for the caller to free, or NULL with errno set.
static char *read_file(const char *path, size_t *size) {
  FILE *file = fopen(path, "rb");
  if (!file) return NULL;
  char *text = NULL;
  for (*size = 0; !feof(file);) {
    size_t room = *size + 4096;
    char *grown = ferror(file) ? NULL : realloc(text, *size + room);
    if (!grown) {
      free(text);
      text = NULL;
      break;
    }
    text = grown;
    *size += fread(text + *size, 1, room, file);
  }
  fclose(file);
  return text;
}

static bool load_plan(const char *path, dialplan_Plan *plan) {
  size_t size;
  char *text = read_file(path, &size);
  if (!text) {
    perror(path);
    return false;
  }

  dialplan_PlanOrMistake compiled = dialplan_compile(bytes(text, text + size));
  free(text);
  if (compiled.kind == dialplan_PlanOrMistake_failed) {
    fprintf(stderr, "%s:%" PRId64 ": %.*s\n", path, compiled.failed.line, TEXT(compiled.failed.message));
    dialplan_drop_Mistake(&compiled.failed);
    return false;
  }
  *plan = compiled.ok;
  return true;
}

// ---- Checking it ----

static void print_rule(const dialplan_Plan *plan, int64_t line) {
  dialplan_Str text = dialplan_Plan_line_text(plan, line).value;
  printf("  line %" PRId64 ": %.*s\n", line, TEXT(text));
}

static void print_example(const char *finding, const dialplan_Example *example) {
  printf("%s, as when %.*s dials %.*s", finding, TEXT(example->origin), TEXT(example->dialed));
  if (example->day.is_some) printf(" on %.*s", TEXT(example->day.value));
  putchar('\n');
}

static void print_cause(dialplan_Cause cause, const char *first_day) {
  switch (cause.kind) {
    case dialplan_Cause_unused_table: puts("no number gets to its table"); break;
    case dialplan_Cause_hidden_by: printf("line %" PRId64 " is found first\n", cause.hidden_by); break;
    case dialplan_Cause_never_sent: puts("no such number gets to its table"); break;
    case dialplan_Cause_ended: printf("it ended before %s\n", first_day); break;
  }
}

// With NULL for the first day, it checks every day.
static int check(const dialplan_Plan *plan, const char *first_day) {
  dialplan_Findings findings;
  if (first_day) {
    dialplan_FindingsOrRefusal checked = dialplan_check_from(plan, bytes(first_day, strchr(first_day, '\0')));
    if (checked.kind == dialplan_FindingsOrRefusal_failed) {
      fprintf(stderr, "expected a real day from 1900-01-01 to 9999-12-31, but found '%s'\n", first_day);
      return FAILED;
    }
    findings = checked.ok;
  } else {
    findings = dialplan_check(plan);
  }

  for (size_t i = 0; i < findings.loops.size; i++) {
    const dialplan_Loop *loop = &findings.loops.data[i];
    print_example("loop", &loop->example);
    for (size_t j = 0; j < loop->lines.size; j++) print_rule(plan, loop->lines.data[j]);
  }
  for (size_t i = 0; i < findings.unreachable.size; i++) {
    printf("unreachable, because ");
    print_cause(findings.unreachable.data[i].cause, first_day);
    print_rule(plan, findings.unreachable.data[i].line);
  }
  for (size_t i = 0; i < findings.unmatched.size; i++) {
    print_example("every number is too short", &findings.unmatched.data[i].example);
    print_rule(plan, findings.unmatched.data[i].line);
  }
  for (size_t i = 0; i < findings.too_many_steps.size; i++) {
    print_example("too many rewrites", &findings.too_many_steps.data[i]);
  }

  bool is_clean =
    !findings.loops.size && !findings.unreachable.size && !findings.unmatched.size && !findings.too_many_steps.size;
  if (is_clean) puts("no loops or unreachable rules");
  dialplan_drop_Findings(&findings);
  return is_clean ? CLEAN : NEEDS_ATTENTION;
}

// ---- Pricing calls ----

static void print_reason(const dialplan_Plan *plan, const dialplan_Reason *reason) {
  switch (reason->kind) {
    case dialplan_Reason_unknown_origin: printf("unknown origin"); break;
    case dialplan_Reason_bad_date: printf("bad date"); break;
    case dialplan_Reason_not_a_number: printf("not a number"); break;
    case dialplan_Reason_too_long: printf("more than %d digits", dialplan_max_digits); break;
    case dialplan_Reason_incomplete: printf("too short for line %" PRId64, reason->incomplete); break;
    case dialplan_Reason_rejected: printf("rejected by line %" PRId64, reason->rejected); break;
    case dialplan_Reason_too_many_steps: printf("more than %d rewrites", dialplan_max_steps); break;
    case dialplan_Reason_needs_date: printf("line %" PRId64 " needs a date", reason->needs_date); break;
    case dialplan_Reason_extra_digits: printf("extra digits change the answer"); break;
    case dialplan_Reason_no_rule: {
      dialplan_Str table = dialplan_Plan_table_name(plan, reason->no_rule).value;
      printf("no rule in %.*s", TEXT(table));
      break;
    }
    case dialplan_Reason_looping:
      printf("loop of lines");
      for (size_t i = 0; i < reason->looping.size; i++) printf(" %" PRId64, reason->looping.data[i]);
      break;
  }
}

static bool read_seconds(const char *from, const char *to, uint32_t *seconds) {
  uint64_t value = 0;
  for (const char *at = from; at < to; at++) {
    if (*at < '0' || *at > '9') return false;
    value = value * 10 + (uint64_t)(*at - '0');
    if (value > UINT32_MAX) return false;
  }
  *seconds = (uint32_t)value;
  return from < to;
}

static bool refuse_record(void) {
  puts("set aside: expected ORIGIN,NUMBER,SECONDS");
  return false;
}

// Prints the rest of a record's line, and returns whether the call was priced.
static bool rate_record(const dialplan_Plan *plan, const char *record, const char *end) {
  const char *first = memchr(record, ',', (size_t)(end - record));
  const char *second = first ? memchr(first + 1, ',', (size_t)(end - first - 1)) : NULL;
  if (!second) return refuse_record();
  const char *third = memchr(second + 1, ',', (size_t)(end - second - 1));

  dialplan_Bytes origin = bytes(record, first), dialed = bytes(first + 1, second);
  dialplan_Answer answer = third ? dialplan_normalize_on(plan, origin, dialed, bytes(third + 1, end))
                                 : dialplan_normalize(plan, origin, dialed);

  // A bad day comes before any other reason, even bad seconds.
  bool is_bad_date =
    answer.outcome.kind == dialplan_Outcome_set_aside && answer.outcome.set_aside.kind == dialplan_Reason_bad_date;
  uint32_t seconds = 0;
  if (!is_bad_date && !read_seconds(second + 1, third ? third : end, &seconds)) {
    dialplan_drop_Answer(&answer);
    return refuse_record();
  }

  bool is_standard = answer.outcome.kind == dialplan_Outcome_standard;
  if (is_standard) {
    const dialplan_Call *call = &answer.outcome.standard;
    int64_t minutes = ((int64_t)seconds + 59) / 60;
    int64_t pence = minutes * find_price(call->call_type)->pence_per_minute;
    printf("%.*s %.*s %" PRId64 "p", TEXT(call->number), TEXT(call->call_type), pence);
  } else {
    printf("set aside: ");
    print_reason(plan, &answer.outcome.set_aside);
  }

  printf(" [");
  for (size_t i = 0; i < answer.trail.size; i++) {
    const dialplan_Step *step = &answer.trail.data[i];
    printf("%s%" PRId64 ":%.*s", i ? " " : "", step->line, TEXT(step->digits));
  }
  puts("]");
  dialplan_drop_Answer(&answer);
  return is_standard;
}

static bool has_every_price(const dialplan_Plan *plan) {
  bool has_all = true;
  dialplan_TextList call_types = dialplan_Plan_call_types(plan);
  for (size_t i = 0; i < call_types.size; i++) {
    if (find_price(call_types.data[i])) continue;
    fprintf(stderr, "there's no price for the call type %.*s\n", TEXT(call_types.data[i]));
    has_all = false;
  }
  dialplan_drop_TextList(&call_types);
  return has_all;
}

static int rate(const dialplan_Plan *plan) {
  if (!has_every_price(plan)) return FAILED;

  int status = CLEAN;
  char *record = NULL;
  size_t capacity = 0;
  for (ssize_t size; (size = getline(&record, &capacity, stdin)) >= 0;) {
    while (size > 0 && (record[size - 1] == '\n' || record[size - 1] == '\r')) size--;
    if (size == 0) continue;
    fwrite(record, 1, (size_t)size, stdout);
    printf(" -> ");
    if (!rate_record(plan, record, record + size)) status = NEEDS_ATTENTION;
  }
  if (!feof(stdin)) {
    perror("can't read the records");
    status = FAILED;
  }
  free(record);
  return status;
}

int main(int argc, char **argv) {
  bool is_check = (argc == 3 || argc == 4) && !strcmp(argv[1], "check");
  if (!is_check && (argc != 3 || strcmp(argv[1], "rate"))) {
    fputs("usage: billing check PLAN [FIRST_DAY]\n       billing rate PLAN < RECORDS\n", stderr);
    return FAILED;
  }

  dialplan_Plan plan;
  if (!load_plan(argv[2], &plan)) return FAILED;
  int status = is_check ? check(&plan, argv[3]) : rate(&plan);
  dialplan_drop_Plan(&plan);
  if (fflush(stdout) || ferror(stdout)) {
    perror("can't write the results");
    return FAILED;
  }
  return status;
}
