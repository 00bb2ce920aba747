#!/bin/sh
# Builds the library for C, and tests it through the C programs. It runs in the package's folder.
set -eu

stet build --lib c coffee.stet -o dist/c

# An argument that's tested at the entry point aborts the program if it's bad. Only the `self` of a
# message may be, since the library made that. Whatever the station makes has to get a failure.
grep -q 'tests `self` in its entry point' dist/c/coffee.h
if grep 'in its entry point' dist/c/coffee.h | grep -v 'message may stop: tests `self`'; then
  exit 1
fi

build() {
  cc -O2 -Wall -Wextra -Werror -iquote dist/c "hosts/c/$1.c" dist/c/coffee_rt.c \
    dist/c/libcoffee.a -pthread -o "dist/$1"
}

build library_test
dist/library_test

build station

# Each case below is a pipeline of its readings, the station with its standard, and a check.

# Writes each reading on a line. An argument can hold several, with ", " between them.
readings() { printf '%s\n' "$@" | sed 's/, /\n/g'; }

# Runs the station, and passes on all that it prints and then its exit status.
station() { dist/station "$@" 2>&1 && echo "exit 0" || echo "exit $?"; }

mismatch() { printf "expected exit %s and '%s', but got:\n%s\n" "$@"; exit 1; }

# Expects an exit status, and some text among what was printed.
prints() {
  got=$(cat)
  case "$got" in
    *"$2"*"exit $1") ;;
    *) mismatch "$1" "$2" "$got" ;;
  esac
}

# Expects an exit status, and these lines with no others.
prints_only() {
  printf '%s\nexit %s\n' "$2" "$1" > dist/expected.txt
  diff dist/expected.txt -
}

readonly mirador=hosts/c/mirador.standard a_b=dist/a_b.standard a_b_c=dist/a_b_c.standard

cat > $a_b <<END
grade A pays 24000 per kg
  moisture 10% to 12%
  at least 90% on screen 17
grade B pays 20000 per kg
END

cat > $a_b_c <<END
defect black counts 1
grade A pays 24000 per kg
  moisture 10% to 12%
  at least 90% on screen 17
  at most 8 defects per 350 g
grade B pays 22000 per kg
  moisture 10% to 13%
  at most 20 defects per 350 g
grade C pays 18000 per kg
END

# The beans of the example lot, hosts/c/lot.txt, for the cases that leave them as they are.
readonly sieves="sieve 17 182000, sieve 15 121000, sieve 14 30500, sieve 0 9000"
readonly primary_defects="defect black 6 840, defect sour 5 750, defect stone 1 600"
readonly minor_defects="defect shell 7 630, defect broken 32 2280, defect insect 16 2400"
readonly defects="$primary_defects, $minor_defects"

# The examples' tickets, which go to standard output.
dist/station $mirador < hosts/c/lot.txt > dist/ticket.txt
diff hosts/c/ticket.txt dist/ticket.txt
dist/station $mirador < hosts/c/wet_lot.txt > dist/ticket.txt
diff hosts/c/wet_ticket.txt dist/ticket.txt

# The whole weight can be on any line, or left out, and a dryer that isn't needed changes nothing.
for last in "weighed 350000" "" "drying 50000 3000"; do
  readings "lot 500000, sorting 150000, moisture 1120, $sieves, $defects, $last" |
    station $mirador | prints_only 0 "$(cat hosts/c/ticket.txt)"
done

# The advice, and each reason to have no plan.
readings "lot 500000, sorting 1065499, moisture 1120, $sieves, $defects" |
  station $mirador | prints 0 "sort for Excelso, and gain 1 pesos"
readings "lot 500000, sorting 1065500, moisture 1120, $sieves, $defects" |
  station $mirador | prints 0 "Advice: don't sort"
readings "lot 500000, moisture 1201, $sieves, $defects" |
  station $mirador | prints 0 "the coffee is too wet"
readings "lot 500000, moisture 899, $sieves, $defects" |
  station $mirador | prints 0 "500.000 kg with no grade"
readings "lot 500000, moisture 999, $sieves, $defects" |
  station $mirador | prints 0 "the coffee is too dry"
readings "lot 500000, moisture 1120" \
  "sieve 17 0, sieve 15 121000, sieve 14 30500, sieve 0 9000, $defects" |
  station $mirador | prints 0 "no beans are large enough"

# A total of defects that's whole, and one that's under 1.
readings "lot 500000, moisture 1120, $sieves" \
  "$primary_defects, defect broken 32 2280, defect insect 16 2400" |
  station $mirador | prints 0 "Sample: 349.370 g with 21 full defects"
readings "lot 500000, moisture 1120, $sieves, defect shell 2 180" |
  station $mirador | prints 0 "with 0 2/3 full"

# Readings that are missing or wrong.
readings "lot 500000, $sieves" |
  station $mirador | prints 1 "the moisture isn't between 0% and 100%"
readings "moisture 1120, $sieves" |
  station $mirador | prints 1 "the lot has to weigh from 0 to 1,000 tonnes"
readings "lot 500000, moisture 1120, sieve 17 182000, sieve 14 30500, sieve 0 9000" |
  station $mirador | prints 1 "the standard needs a reading for screen 15"
readings "lot 500000, moisture 1120, sieve 17 182000, sieve 15 121000, sieve 14 30500" |
  station $mirador | prints_only 1 "station: the standard needs a reading for the pan"
readings "lot 500000, moisture 1120" \
  "sieve 17 182000, sieve 15 121000, sieve 14 30500, sieve 0 -20" |
  station $mirador | prints 1 "sieve reading 4 has an impossible screen or weight"
readings "lot 500000, moisture 1120, $sieves, defect blak 6 840" |
  station $mirador | prints 1 "the standard has no defect named 'blak'"
readings "lot 500000, moisture 1120, $sieves, defect $(printf 'da\361ado') 6 840" |
  station $mirador | prints 1 "defect reading 1 has a name that isn't UTF-8"
readings "lot 500000, moisture 11.2, $sieves" |
  station $mirador | prints 1 "can't read '11.2' as a whole number"

# A zero too many on screen 17 is caught by the whole weight, and only by that.
readings "weighed 349400, lot 500000, moisture 1120" \
  "sieve 17 182000, sieve 15 121000, sieve 14 30500, sieve 0 9000" \
  "defect black 6 840, defect sour 5 750, $minor_defects" |
  station $mirador | prints 0 "stands: 500.000 kg of Corriente at 20000 pays 10000000"
readings "weighed 349400, lot 500000, moisture 1120" \
  "sieve 17 1820000, sieve 15 121000, sieve 14 30500, sieve 0 9000" \
  "defect black 6 840, defect sour 5 750, $minor_defects" |
  station $mirador | prints 1 "add up to 1,987.400 g, but the whole sample weighed 349.400 g"
readings "lot 500000, moisture 1120" \
  "sieve 17 1820000, sieve 15 121000, sieve 14 30500, sieve 0 9000" \
  "defect black 6 840, defect sour 5 750, $minor_defects" |
  station $mirador | prints 0 "stands: 500.000 kg of Excelso at 22500 pays 11250000"

# The whole weight also catches readings that are cut short.
readings "weighed 350000, lot 500000, moisture 1120" \
  "sieve 17 182000, sieve 15 121000, sieve 14 30500, sieve 0 900" |
  station $mirador | prints 1 "add up to 334.400 g"

# The readings may miss the whole weight by 1% of it, and no more.
while read -r whole on_17 status text; do
  readings "weighed $whole, lot 500000, moisture 1120" \
    "sieve 17 $on_17, sieve 15 121000, sieve 14 30500, sieve 0 9000, $defects" |
    station $mirador | prints "$status" "$text"
done <<END
350000               185500 0 Sample: 353.500 g
350000               178500 0 Sample: 346.500 g
350000               185501 1 add up to 353.501 g
350000               178499 1 add up to 346.499 g
0                    182000 1 the whole sample weighed 0.000 g
-1                   182000 1 the whole sample weighed -0.001 g
9223372036854775807  182000 1 weighed 9,223,372,036,854,775.807 g
-9223372036854775808 182000 1 weighed -9,223,372,036,854,775.808 g
END

# A wrong weight comes after the sample's other faults, and before any reason to refuse the lot.
readings "weighed 1, lot 500000, moisture 1120, sieve 17 182000, sieve 15 121000, sieve 15 121000" |
  station $mirador | prints 1 "sieve reading 3 repeats a screen"
readings "weighed 350000, lot 500000, moisture 1120" \
  "sieve 17 182000, sieve 15 121000, sieve 14 30500, $defects" |
  station $mirador | prints 1 "add up to 341.000 g"
readings "weighed 1, sorting -1, moisture 1120, $sieves, $defects" |
  station $mirador | prints 1 "weighed 0.001 g"

# The grower follows the ticket's plan for Excelso, and the clerk enters what's left. Its only margin
# is the 78 mg that rounding took.
while read -r in_pan text; do
  readings "lot 491800, moisture 1120" \
    "sieve 17 182000, sieve 15 121000, sieve 14 30500, sieve 0 $in_pan" \
    "defect sour 3 450, $minor_defects" |
    station $mirador | prints 0 "$text"
done <<END
5000 stands: 491.800 kg of Excelso at 22500 pays 11065500
5078 stands: 491.800 kg of Excelso at 22500 pays 11065500
5079 stands: 491.800 kg of Corriente
END

# No reading is lost to a later one, or behind a zero byte, which @ stands for.
readings "lot 500000, moisture 1400, moisture 1120, $sieves" |
  station $mirador | prints 1 "line 3 repeats 'moisture'"
readings "lot 500000, moisture 1120, @defect black 6 840, $sieves" | tr @ '\000' |
  station $mirador | prints 1 "line 3 isn't a reading"
readings "lot 500@000, moisture 1120, $sieves" | tr @ '\000' |
  station $mirador | prints 1 "line 1 isn't a reading"

# That goes for each line of the example lot, given twice, or with a zero byte at any column.
at=0
while read -r line; do
  at=$((at + 1))
  sed "${at}p" hosts/c/lot.txt | station $mirador | prints 1 "repeats"
  for column in $(seq 0 ${#line}); do
    sed "${at}s/^.\{$column\}/&\x00/" hosts/c/lot.txt |
      station $mirador | prints 1 "line $at isn't a reading"
  done
done < hosts/c/lot.txt

# The station has room for 100 defects, and needs a standard.
seq -f "defect kind%g 1 150" 101 |
  station $mirador | prints_only 1 "station: there are too many defects"
station < hosts/c/lot.txt | prints_only 2 "station: usage: station STANDARD < READINGS"

# A mistake in the standard is reported with its line, and no ticket is printed.
cat > dist/bad.standard <<END
# Comments and blank lines count as lines.

grade Supremo pays 24000 per kg
  moisture 10% to 12%
grade Excelso pays 24001 per kg
END
station dist/bad.standard < hosts/c/lot.txt | prints_only 1 \
  "station: dist/bad.standard:5: grades go from best to worst, but this pays more than 'Supremo'"

# A wet lot at a station that has no dryer.
readings "lot 500000, sorting 150000, moisture 1260, $sieves, $defects" |
  station $mirador | prints 0 "For Supremo:
  the coffee is too wet
For Excelso:
  the coffee is too wet
Advice: don't sort"

# A dryer's charges are checked after the cost of sorting, and before the pan is missed.
readonly bad_charge="a charge for drying has to be from 0 to 1,000,000,000 pesos"
readings "lot 500000, drying -1 3000, moisture 1260, $sieves" |
  station $mirador | prints 1 "$bad_charge"
readings "lot 500000, drying 50000 1000000001, moisture 1260" \
  "sieve 17 182000, sieve 15 121000, sieve 14 30500" |
  station $mirador | prints 1 "$bad_charge"
readings "lot 500000, sorting -1, drying -1 3000, moisture 1260, $sieves" |
  station $mirador | prints 1 "the cost of sorting is negative"

# A dryer's line has two numbers, and is given once.
readings "lot 500000, drying 50000, moisture 1260, $sieves" |
  station $mirador | prints 1 "line 2 isn't a reading"
readings "lot 500000, drying 50000 3k, moisture 1260, $sieves" |
  station $mirador | prints 1 "can't read '3k' as a whole number"
readings "drying 0 0, drying 0 0, lot 500000, moisture 1260, $sieves" |
  station $mirador | prints 1 "line 2 repeats 'drying'"

# A lot that needs only drying, and one that's too dry.
readings "lot 500000, sorting 150000, drying 50000 3000" \
  "moisture 1400, sieve 17 340000, sieve 0 10000" |
  station $a_b_c | prints 0 "500.000 kg of C at 18000 pays 9000000
For A:
  dry to 12.00%, which takes out 11.364 kg of water and costs 84092
  the sample loses 7.955 g, and the lot 11.364 kg
  488.636 kg of A at 24000 pays 11727264
For B:
  dry to 13.00%, which takes out 5.748 kg of water and costs 67244
  the sample loses 4.023 g, and the lot 5.748 kg
  494.252 kg of B at 22000 pays 10873544
Advice: dry for A, and gain 2643172 pesos after the cost of drying"
readings "lot 500000, sorting 150000, drying 50000 3000" \
  "moisture 900, sieve 17 340000, sieve 0 10000" |
  station $a_b_c | prints 0 "Advice: don't dry or sort"

# What's sieved out is given in tenths of a gram, unless a screen is emptied of some other weight.
readings "lot 500000, moisture 1100, sieve 17 306000, sieve 0 44000" |
  station $a_b | prints 0 "sieve out 10.0 g from the pan"
readings "lot 500000, moisture 1100, sieve 17 306000, sieve 0 44001" |
  station $a_b | prints 0 "sieve out 10.1 g from the pan"
readings "lot 500000, moisture 1100, sieve 17 315000, sieve 0 35001" |
  station $a_b | prints 0 "sieve out 0.1 g from the pan"
readings "lot 500000, moisture 1100, sieve 17 90, sieve 0 40" |
  station $a_b | prints 0 "sieve out all 0.040 g from the pan"
readings "lot 500000, sorting 150000, drying 50000 3000" \
  "moisture 1400, sieve 17 300000, sieve 0 50000" |
  station $a_b | prints 0 "For A:
  dry to 12.00%, which takes out 11.364 kg of water and costs 84092
  sieve out 16.3 g from the pan
  the sample loses 24.255 g, and the lot 34.650 kg
  465.350 kg of A at 24000 pays 11168400
Advice: dry and sort for A, and gain 934308 pesos after the cost of drying and sorting"

# A wet lot whose beans are just large enough is only dried.
readings "lot 50000, sorting 150000, drying 50000 3000" \
  "moisture 1290, sieve 18 200000, sieve 17 115000, sieve 0 35000" |
  station $a_b | prints 0 "For A:
  dry to 12.00%, which takes out 0.512 kg of water and costs 51536
  the sample loses 3.580 g, and the lot 0.512 kg
  49.488 kg of A at 24000 pays 1187712
Advice: dry for A, and gain 136176 pesos after the cost of drying"
