// Tests the library through its C header.
#include "coffee.h"

#include <assert.h>
#include <pthread.h>
#include <stdio.h>
#include <stdlib.h>
#include <string.h>

static const char two_grades[] =
    "defect black counts 1\n"
    "defect shell counts 1/3\n"
    "grade Fine pays 22000 per kg\n"
    "  at least 90% on screen 17\n"
    "  at most 2 defects per 100 g\n"
    "grade Common pays 18000 per kg\n";

static coffee_Bytes bytes(const char *s) { return (coffee_Bytes){(const uint8_t *)s, strlen(s)}; }

static bool equals(coffee_Text a, const char *b) {
  return a.size == strlen(b) && !memcmp(a.data, b, a.size);
}

static coffee_Standard compile(const char *source) {
  coffee_StandardOrBadStandard compiled = coffee_compile(bytes(source));
  assert(compiled.kind == coffee_StandardOrBadStandard_ok);
  return compiled.ok;
}

static coffee_Sample sample_of(int64_t moisture, coffee_SieveReadingSlice sieves,
                               coffee_DefectReadingSlice defects) {
  coffee_SampleOrBadSample made = coffee_Sample_new(moisture, sieves, defects);
  assert(made.kind == coffee_SampleOrBadSample_ok);
  return made.ok;
}

static coffee_Sample common_sample(void) {
  coffee_SieveReading sieves[] = {{.screen = 17, .milligrams = 81000},
                                  {.screen = 0, .milligrams = 18450}};
  coffee_DefectReading defects[] = {{.name = bytes("black"), .count = 1, .milligrams = 150},
                                    {.name = bytes("shell"), .count = 4, .milligrams = 400}};
  return sample_of(1100, (coffee_SieveReadingSlice){sieves, 2},
                   (coffee_DefectReadingSlice){defects, 2});
}

// Takes an appraisal in which every grade is in reach, and grades what each plan leaves again.
static coffee_Appraisal regrade(const coffee_Standard *standard,
                                coffee_AppraisalOrRefusal appraised) {
  assert(appraised.kind == coffee_AppraisalOrRefusal_ok);
  int64_t lot_grams = appraised.ok.quote.lot_grams;

  for (size_t at = 0; at < appraised.ok.upgrades.size; at++) {
    const coffee_Upgrade *upgrade = &appraised.ok.upgrades.data[at];
    assert(upgrade->outcome.kind == coffee_Outcome_planned);

    const coffee_Plan *plan = &upgrade->outcome.planned;
    coffee_QuoteOrRefusal again =
        coffee_quote(standard, &plan->remaining, lot_grams - plan->lot_grams_lost);
    assert(again.kind == coffee_QuoteOrRefusal_ok && again.ok.grade.is_some);
    assert(again.ok.grade.value.rank <= upgrade->target.rank);
    assert(again.ok.payment == plan->quote.payment);
    coffee_drop_Quote(&again.ok);
  }
  return appraised.ok;
}

static void check_common_lot(const coffee_Standard *standard) {
  coffee_Sample sample = common_sample();
  coffee_Appraisal appraisal = regrade(standard, coffee_appraise(standard, &sample, 100000, 0));
  coffee_drop_Sample(&sample);  // An appraisal doesn't borrow from its sample.

  assert(equals(appraisal.quote.grade.value.name, "Common") && appraisal.quote.payment == 1800000);
  assert(appraisal.quote.full_defects.numerator == 7);
  assert(appraisal.quote.full_defects.denominator == 3);

  // 9.5 g of small beans and the black one go, which leaves 90.35 kg at 22,000.
  assert(appraisal.upgrades.data[0].outcome.planned.lot_grams_lost == 9650);
  assert(appraisal.advice.is_some && appraisal.advice.value.gain == 187700);
  coffee_drop_Appraisal(&appraisal);
}

static void *check_many_lots(void *standard) {
  for (int lot = 0; lot < 1000; lot++) check_common_lot(standard);
  return NULL;
}

static void test_threads_share_a_standard(void) {
  coffee_Standard standard = compile(two_grades);
  pthread_t threads[4];
  for (int at = 0; at < 4; at++) {
    int error = pthread_create(&threads[at], NULL, check_many_lots, &standard);
    assert(!error);
  }
  for (int at = 0; at < 4; at++) pthread_join(threads[at], NULL);
  coffee_drop_Standard(&standard);
}

static void test_bad_input_comes_back_as_a_failure(void) {
  coffee_StandardOrBadStandard compiled = coffee_compile(bytes("# Fine\ngrade Nari\xf1o"));
  assert(compiled.kind == coffee_StandardOrBadStandard_failed && compiled.failed.line == 2);
  coffee_drop_BadStandard(&compiled.failed);

  coffee_SieveReading wild = {.screen = 17, .milligrams = INT64_MIN};
  coffee_SampleOrBadSample made = coffee_Sample_new(1100, (coffee_SieveReadingSlice){&wild, 1},
                                                    (coffee_DefectReadingSlice){NULL, 0});
  assert(made.kind == coffee_SampleOrBadSample_failed);
  assert(made.failed.kind == coffee_BadSample_bad_sieve && made.failed.bad_sieve == 0);

  coffee_Standard standard = compile(two_grades);
  coffee_Sample sample = common_sample();
  coffee_AppraisalOrRefusal appraised = coffee_appraise(&standard, &sample, INT64_MAX, 0);
  assert(appraised.kind == coffee_AppraisalOrRefusal_failed);
  assert(appraised.failed.kind == coffee_Refusal_bad_lot_weight);
  coffee_drop_Refusal(&appraised.failed);
  coffee_drop_Sample(&sample);
  coffee_drop_Standard(&standard);
}

static void test_a_name_in_latin_1_comes_back_as_a_failure(void) {
  coffee_SieveReading sieve = {.screen = 17, .milligrams = 1000};
  coffee_DefectReading damaged = {.name = bytes("da\361ado"), .count = 1, .milligrams = 150};
  coffee_SampleOrBadSample made = coffee_Sample_new(1100, (coffee_SieveReadingSlice){&sieve, 1},
                                                    (coffee_DefectReadingSlice){&damaged, 1});
  assert(made.kind == coffee_SampleOrBadSample_failed);
  assert(made.failed.kind == coffee_BadSample_bad_name && made.failed.bad_name == 0);
}

static void test_a_wrong_weight_comes_back_with_both_weights(void) {
  coffee_SieveReading sieve = {.screen = 17, .milligrams = 3500000};
  coffee_SampleOrBadSample made = coffee_Sample_new_weighed(
      1100, (coffee_SieveReadingSlice){&sieve, 1}, (coffee_DefectReadingSlice){NULL, 0}, 350000);
  assert(made.kind == coffee_SampleOrBadSample_failed);
  assert(made.failed.kind == coffee_BadSample_wrong_weight);
  assert(made.failed.wrong_weight.readings == 3500000 && made.failed.wrong_weight.weighed == 350000);
}

// Every screen and pile is full, and the fractions, the price and the lot are as large as allowed.
static void test_the_largest_input(void) {
  enum { screens = 65, kinds = coffee_max_readings, grades = 100 };

  char *source;
  size_t size;
  FILE *out = open_memstream(&source, &size);
  fputs("defect a counts 1/64\ndefect b counts 1/15625\n", out);

  coffee_SieveReading sieves[screens];
  for (int at = 0; at < screens; at++) {
    sieves[at] = (coffee_SieveReading){.screen = at, .milligrams = coffee_max_milligrams};
  }

  char names[kinds][16];
  coffee_DefectReading defects[kinds];
  for (int at = 0; at < kinds; at++) {
    snprintf(names[at], sizeof names[at], "kind%d", at);
    fprintf(out, "defect %s counts 100000\n", names[at]);
    defects[at] = (coffee_DefectReading){
        .name = bytes(names[at]), .count = coffee_max_count, .milligrams = coffee_max_milligrams};
  }

  for (int rank = 0; rank < grades; rank++) {
    fprintf(out, "grade %d pays %d per kg\n", rank, 1000000000 - rank);
    fputs("moisture 0% to 11%\n", out);
    fprintf(out, "at least %d%% on screen 64\n", 100 - rank);
    fprintf(out, "at most %d defects per 1 g\n", 100 * rank);
  }
  fclose(out);

  coffee_Standard standard = compile(source);
  coffee_SieveReadingSlice all_sieves = {sieves, screens};
  coffee_DefectReadingSlice all_defects = {defects, kinds};
  coffee_Sample sample = sample_of(1100, all_sieves, all_defects);
  coffee_Appraisal appraisal =
      regrade(&standard, coffee_appraise(&standard, &sample, coffee_max_lot_grams, 0));
  assert(appraisal.quote.full_defects.numerator == 1000000000000);
  assert(appraisal.upgrades.size == grades && appraisal.advice.value.upgrade == grades - 1);
  coffee_drop_Appraisal(&appraisal);
  coffee_drop_Sample(&sample);

  // Drying from 55.5% to 11% halves the lot, at the highest charges.
  sample = sample_of(5550, all_sieves, all_defects);
  coffee_AppraisalOrRefusal appraised = coffee_appraise_with_dryer(
      &standard, &sample, coffee_max_lot_grams, INT64_MAX, 1000000000, 1000000000);
  appraisal = regrade(&standard, appraised);
  assert(appraisal.upgrades.size == grades && !appraisal.advice.is_some);
  assert(appraisal.upgrades.data[0].outcome.planned.drying.value.cost == 500001000000000);

  coffee_drop_Appraisal(&appraisal);
  coffee_drop_Sample(&sample);
  coffee_drop_Standard(&standard);
  free(source);
}

int main(void) {
  test_threads_share_a_standard();
  test_bad_input_comes_back_as_a_failure();
  test_a_name_in_latin_1_comes_back_as_a_failure();
  test_a_wrong_weight_comes_back_with_both_weights();
  test_the_largest_input();
}
