// A small caller, which appraises one lot and prints a ticket for the grower.
//
//     station STANDARD < READINGS
//
// Each line of the readings is one of these:
//
//     weighed MILLIGRAMS             (the whole sample before it was split, if it was weighed)
//     lot GRAMS
//     sorting PESOS                  (0 if it's left out)
//     drying FEE PRICE               (pesos per lot and per kg of water, if there's a dryer)
//     moisture HUNDREDTHS_OF_A_PERCENT
//     sieve SCREEN MILLIGRAMS        (screen 0 is the pan)
//     defect NAME COUNT MILLIGRAMS
#include "coffee.h"

#include <err.h>
#include <errno.h>
#include <inttypes.h>
#include <stdio.h>
#include <stdlib.h>
#include <string.h>

// The library's texts don't end in a zero byte, so they're printed with "%.*s".
#define TEXT(text) (int)(text).size, (text).data

typedef struct {
  int64_t whole_milligrams, lot_grams, sorting_cost, drying_fee, water_price, moisture;
  bool is_weighed, has_lot_grams, has_sorting_cost, has_dryer, has_moisture;
  coffee_SieveReading sieves[coffee_max_readings];
  coffee_DefectReading defects[coffee_max_readings];
  size_t sieve_count, defect_count;
} Readings;

static _Noreturn void refuse(coffee_Text message) { errx(1, "%.*s", TEXT(message)); }

static coffee_Standard load_standard(const char *path) {
  FILE *file = fopen(path, "rb");
  if (!file) err(1, "%s", path);

  uint8_t *source = NULL;
  size_t size = 0;
  while (!feof(file)) {
    if (!(source = realloc(source, size + BUFSIZ))) err(1, "%s", path);
    size += fread(source + size, 1, BUFSIZ, file);
    if (ferror(file)) err(1, "%s", path);
  }
  fclose(file);

  coffee_StandardOrBadStandard compiled = coffee_compile((coffee_Bytes){source, size});
  free(source);
  if (compiled.kind == coffee_StandardOrBadStandard_failed) {
    errx(1, "%s:%" PRId64 ": %.*s", path, compiled.failed.line, TEXT(compiled.failed.message));
  }
  return compiled.ok;
}

static int64_t number(const char *word) {
  char *end;
  errno = 0;
  int64_t value = strtoll(word, &end, 10);
  if (errno || *end) errx(1, "can't read '%s' as a whole number", word);
  return value;
}

// Returns the first number on a line that can only be given once, since a second would replace it.
static int64_t only_number(char **words, bool *is_given, int at) {
  if (*is_given) errx(1, "line %d repeats '%s'", at, words[0]);
  *is_given = true;
  return number(words[1]);
}

// Returns false if the line isn't a reading.
static bool add_reading(Readings *readings, char *line, int at) {
  const char *blank = " \t\r\n";
  char *words[5];
  int count = 0;
  for (char *word = strtok(line, blank); word && count < 5; word = strtok(NULL, blank)) {
    words[count++] = word;
  }

  if (count == 2 && !strcmp(words[0], "weighed")) {
    readings->whole_milligrams = only_number(words, &readings->is_weighed, at);
  } else if (count == 2 && !strcmp(words[0], "lot")) {
    readings->lot_grams = only_number(words, &readings->has_lot_grams, at);
  } else if (count == 2 && !strcmp(words[0], "sorting")) {
    readings->sorting_cost = only_number(words, &readings->has_sorting_cost, at);
  } else if (count == 3 && !strcmp(words[0], "drying")) {
    readings->drying_fee = only_number(words, &readings->has_dryer, at);
    readings->water_price = number(words[2]);
  } else if (count == 2 && !strcmp(words[0], "moisture")) {
    readings->moisture = only_number(words, &readings->has_moisture, at);
  } else if (count == 3 && !strcmp(words[0], "sieve")) {
    if (readings->sieve_count == coffee_max_readings) errx(1, "there are too many sieves");
    readings->sieves[readings->sieve_count++] =
        (coffee_SieveReading){.screen = number(words[1]), .milligrams = number(words[2])};
  } else if (count == 4 && !strcmp(words[0], "defect")) {
    if (readings->defect_count == coffee_max_readings) errx(1, "there are too many defects");
    char *name = strdup(words[1]);
    if (!name) err(1, "readings");
    readings->defects[readings->defect_count++] = (coffee_DefectReading){
        .name = {(const uint8_t *)name, strlen(name)},
        .count = number(words[2]),
        .milligrams = number(words[3]),
    };
  } else {
    return count == 0;
  }
  return true;
}

static Readings read_readings(void) {
  // The library refuses -1, so a lot can't be appraised without its weight or its moisture.
  Readings readings = {.lot_grams = -1, .moisture = -1};
  char *line = NULL;
  size_t capacity = 0;
  ssize_t size;
  for (int at = 1; (size = getline(&line, &capacity, stdin)) >= 0; at++) {
    bool has_zero = memchr(line, 0, (size_t)size);  // It would hide the rest of the line.
    if (has_zero || !add_reading(&readings, line, at)) errx(1, "line %d isn't a reading", at);
  }
  if (ferror(stdin)) err(1, "readings");
  free(line);
  return readings;
}

static coffee_Sample make_sample(const Readings *readings) {
  coffee_SieveReadingSlice sieves = {readings->sieves, readings->sieve_count};
  coffee_DefectReadingSlice defects = {readings->defects, readings->defect_count};
  coffee_SampleOrBadSample made =
      readings->is_weighed
          ? coffee_Sample_new_weighed(readings->moisture, sieves, defects,
                                      readings->whole_milligrams)
          : coffee_Sample_new(readings->moisture, sieves, defects);
  if (made.kind == coffee_SampleOrBadSample_failed) refuse(coffee_BadSample_message(&made.failed));
  return made.ok;
}

static coffee_Appraisal appraise(const coffee_Standard *standard, const coffee_Sample *sample,
                                 const Readings *readings) {
  int64_t lot_grams = readings->lot_grams, sorting_cost = readings->sorting_cost;
  coffee_AppraisalOrRefusal appraised =
      readings->has_dryer
          ? coffee_appraise_with_dryer(standard, sample, lot_grams, sorting_cost,
                                       readings->drying_fee, readings->water_price)
          : coffee_appraise(standard, sample, lot_grams, sorting_cost);
  if (appraised.kind == coffee_AppraisalOrRefusal_failed) {
    refuse(coffee_Refusal_message(&appraised.failed));
  }
  return appraised.ok;
}

static void print_quote(const coffee_Quote *quote) {
  printf("%.3f kg", quote->lot_grams / 1000.0);
  if (quote->grade.is_some) {
    const coffee_Offer *grade = &quote->grade.value;
    printf(" of %.*s at %" PRId64 " pays %" PRId64 "\n", TEXT(grade->name), grade->price,
           quote->payment);
  } else {
    puts(" with no grade");
  }
}

static void print_plan(const coffee_Plan *plan) {
  if (plan->drying.is_some) {
    const coffee_Drying *drying = &plan->drying.value;
    printf("  dry to %.2f%%, which takes out %.3f kg of water and costs %" PRId64 "\n",
           drying->moisture / 100.0, drying->lot_grams_lost / 1000.0, drying->cost);
  }
  for (size_t at = 0; at < plan->sieve_out.size; at++) {
    const coffee_SieveReading *out = &plan->sieve_out.data[at];
    if (out->milligrams == 0) continue;

    // An amount that isn't in tenths of a gram is all that its screen holds. With one decimal
    // place, it would ask for more than is there, or leave beans that have to go.
    if (out->milligrams % 100 == 0) printf("  sieve out %.1f g from ", out->milligrams / 1000.0);
    else printf("  sieve out all %.3f g from ", out->milligrams / 1000.0);
    if (out->screen == 0) puts("the pan");
    else printf("screen %" PRId64 "\n", out->screen);
  }
  for (size_t at = 0; at < plan->pick_out.size; at++) {
    const coffee_PickedBeans *out = &plan->pick_out.data[at];
    if (out->count == 0) continue;
    printf("  pick out %" PRId64 " %.*s\n", out->count, TEXT(out->name));
  }
  printf("  the sample loses %.3f g, and the lot %.3f kg\n  ",
         plan->sample_milligrams_lost / 1000.0, plan->lot_grams_lost / 1000.0);
  print_quote(&plan->quote);
}

static void print_advice(const coffee_Appraisal *appraisal, bool has_dryer) {
  if (!appraisal->advice.is_some) {
    puts(has_dryer ? "Advice: don't dry or sort" : "Advice: don't sort");
    return;
  }

  coffee_Advice advice = appraisal->advice.value;
  const coffee_Upgrade *upgrade = &appraisal->upgrades.data[advice.upgrade];
  const coffee_Plan *plan = &upgrade->outcome.planned;
  const char *steps = "sort", *costs = "sorting";
  if (plan->drying.is_some) {
    steps = plan->takes_beans_out ? "dry and sort" : "dry";
    costs = plan->takes_beans_out ? "drying and sorting" : "drying";
  }
  printf("Advice: %s for %.*s, and gain %" PRId64 " pesos after the cost of %s\n", steps,
         TEXT(upgrade->target.name), advice.gain, costs);
}

static void print_ticket(const coffee_Appraisal *appraisal, const coffee_Sample *sample,
                         bool has_dryer) {
  coffee_FullDefects defects = appraisal->quote.full_defects;
  printf("Sample: %.3f g with %" PRId64, coffee_Sample_milligrams(sample) / 1000.0,
         defects.numerator / defects.denominator);
  if (defects.denominator > 1) {
    printf(" %" PRId64 "/%" PRId64, defects.numerator % defects.denominator, defects.denominator);
  }
  printf(" full defects\nAs it stands: ");
  print_quote(&appraisal->quote);

  for (size_t at = 0; at < appraisal->upgrades.size; at++) {
    const coffee_Upgrade *upgrade = &appraisal->upgrades.data[at];
    printf("For %.*s:\n", TEXT(upgrade->target.name));
    switch (upgrade->outcome.kind) {
      case coffee_Outcome_planned: print_plan(&upgrade->outcome.planned); break;
      case coffee_Outcome_too_dry: puts("  the coffee is too dry"); break;
      case coffee_Outcome_too_wet: puts("  the coffee is too wet"); break;
      case coffee_Outcome_beans_too_small: puts("  no beans are large enough"); break;
    }
  }
  print_advice(appraisal, has_dryer);
}

int main(int argc, char **argv) {
  if (argc != 2) errx(2, "usage: station STANDARD < READINGS");

  coffee_Standard standard = load_standard(argv[1]);
  Readings readings = read_readings();
  coffee_Sample sample = make_sample(&readings);
  for (size_t at = 0; at < readings.defect_count; at++) free((void *)readings.defects[at].name.data);

  coffee_Appraisal appraisal = appraise(&standard, &sample, &readings);
  print_ticket(&appraisal, &sample, readings.has_dryer);

  coffee_drop_Appraisal(&appraisal);
  coffee_drop_Sample(&sample);
  coffee_drop_Standard(&standard);
  if (fflush(stdout) || ferror(stdout)) err(1, "can't print the ticket");
}
