#!/bin/sh
# Builds the library for C, and tests it through the C programs. It runs in the package's folder.
set -eu

stet build --lib c coffee.stet -o dist/c

# An argument that's tested at the entry point aborts the program if it's bad. Only the `self` of a
# message may be, since the library made that. Whatever the station makes has to get a failure.
grep -q 'tests `self` in its entry point' dist/c/coffee.h
if grep 'in its entry point' dist/c/coffee.h | grep -v 'message may stop: tests `self`'; then
  exit 1
fi

build() {
  cc -O2 -Wall -Wextra -Werror -iquote dist/c "hosts/c/$1.c" dist/c/coffee_rt.c \
    dist/c/libcoffee.a -pthread -o "dist/$1"
}

build library_test
dist/library_test

build station
dist/station hosts/c/mirador.standard < hosts/c/lot.txt > dist/ticket.txt
diff hosts/c/ticket.txt dist/ticket.txt

# The whole weight can be on any line, or left out.
for edit in '1{h;d}; $G' '/weighed/d'; do
  sed "$edit" hosts/c/lot.txt | dist/station hosts/c/mirador.standard | diff hosts/c/ticket.txt -
done

# Edits the readings with sed, and expects an exit status and some text in the output.
standard=hosts/c/mirador.standard
readings=hosts/c/lot.txt
expect() {
  status=0
  output=$(sed "$1" "$readings" | dist/station "$standard" 2>&1) || status=$?
  case "$status $output" in
    "$2 "*"$3"*) ;;
    *) echo "after '$1', expected $2 and '$3', but got $status and '$output'"; exit 1 ;;
  esac
}

expect 's/sorting .*/sorting 1065499/' 0 "sort for Excelso, and gain 1 pesos"
expect 's/sorting .*/sorting 1065500/' 0 "Advice: don't sort"
expect 's/moisture .*/moisture 1201/' 0 "the coffee is too wet"
expect 's/moisture .*/moisture 899/' 0 "500.000 kg with no grade"
expect 's/moisture .*/moisture 999/' 0 "the coffee is too dry"
expect '/shell/d' 0 "Sample: 349.370 g with 21 full defects"
expect '/weighed/d; /shell/!{/defect/d}; s/shell .*/shell 2 180/' 0 "with 0 2/3 full"
expect '/weighed/d; s/sieve 17 .*/sieve 17 0/' 0 "no beans are large enough"
expect '/moisture/d' 1 "the moisture isn't between 0% and 100%"
expect '/lot/d' 1 "the lot has to weigh from 0 to 1,000 tonnes"
expect '/weighed/d; /sieve 15/d' 1 "the standard needs a reading for screen 15"
expect 's/sieve 0 .*/sieve 0 -20/' 1 "sieve reading 4 has an impossible screen or weight"
expect 's/black/blak/' 1 "the standard has no defect named 'blak'"
expect 's/black/da\xf1ado/' 1 "defect reading 1 has a name that isn't UTF-8"
expect 's/1120/11.2/' 1 "can't read '11.2' as a whole number"

# A slip in the readings is caught by the whole weight, and only by that.
no_stone='/stone/d; s/weighed .*/weighed 349400/'
extra_zero='s/sieve 17 .*/&0/'
expect "$no_stone" 0 "stands: 500.000 kg of Corriente at 20000 pays 10000000"
expect "$no_stone; $extra_zero" 1 "add up to 1,987.400 g, but the whole sample weighed 349.400 g"
expect "$no_stone; $extra_zero; /weighed/d" 0 "stands: 500.000 kg of Excelso at 22500 pays 11250000"
expect '/defect/d; s/sieve 0 .*/sieve 0 900/' 1 "add up to 334.400 g"
expect 's/sieve 17 .*/sieve 17 185500/' 0 "Sample: 353.500 g"
expect 's/sieve 17 .*/sieve 17 178500/' 0 "Sample: 346.500 g"
expect 's/sieve 17 .*/sieve 17 185501/' 1 "add up to 353.501 g"
expect 's/sieve 17 .*/sieve 17 178499/' 1 "add up to 346.499 g"
expect 's/weighed .*/weighed 0/' 1 "the whole sample weighed 0.000 g"
expect 's/weighed .*/weighed -1/' 1 "the whole sample weighed -0.001 g"
expect 's/weighed .*/weighed 9223372036854775807/' 1 "weighed 9,223,372,036,854,775.807 g"
expect 's/weighed .*/weighed -9223372036854775808/' 1 "weighed -9,223,372,036,854,775.808 g"

# That comes after the sample's other faults, and before any reason to refuse the lot.
expect 's/weighed .*/weighed 1/; /sieve 15/p' 1 "sieve reading 3 repeats a screen"
expect '/sieve 0/d' 1 "add up to 341.000 g"
expect 's/weighed .*/weighed 1/; /lot/d; s/sorting .*/sorting -1/' 1 "weighed 0.001 g"

# The grower follows the ticket's plan for Excelso, and the clerk enters what's left. Its only margin
# is the 78 mg that rounding took.
picked='/weighed/d; /black/d; /stone/d; s/sour .*/sour 3 450/; s/lot .*/lot 491800/'
expect "$picked; s/sieve 0 .*/sieve 0 5000/" 0 "stands: 491.800 kg of Excelso at 22500 pays 11065500"
expect "$picked; s/sieve 0 .*/sieve 0 5078/" 0 "stands: 491.800 kg of Excelso at 22500 pays 11065500"
expect "$picked; s/sieve 0 .*/sieve 0 5079/" 0 "stands: 491.800 kg of Corriente"

# No reading is lost to a later one, or behind a zero byte.
expect 's/moisture .*/moisture 1400\nmoisture 1120/' 1 "line 5 repeats 'moisture'"
expect 's/defect black/\x00&/' 1 "line 9 isn't a reading"
expect 's/lot 500/&\x00/' 1 "line 2 isn't a reading"

# That goes for every sort of line, and wherever the zero byte is.
at=0
while read -r line; do
  at=$((at + 1))
  expect "${at}p" 1 "repeats"
  for column in $(seq 0 ${#line}); do
    expect "${at}s/^.\{$column\}/&\x00/" 1 "line $at isn't a reading"
  done
done < hosts/c/lot.txt

# A lot with no reading for the pan is refused, and no ticket is printed.
status=0
sed '/weighed/d; /sorting/d; /defect/d; /sieve 0/d' hosts/c/lot.txt |
  dist/station hosts/c/mirador.standard > dist/refusal.txt 2>&1 || status=$?
echo "station: the standard needs a reading for the pan" | diff - dist/refusal.txt
test "$status" = 1

# A mistake in the standard is reported with its line, and no ticket is printed.
sed 's/pays 22500/pays 24001/' hosts/c/mirador.standard > dist/bad.standard
status=0
dist/station dist/bad.standard < hosts/c/lot.txt > dist/refusal.txt 2>&1 || status=$?
test "$status" = 1
echo "station: dist/bad.standard:17: grades go from best to worst, but this pays more than 'Supremo'" |
  diff - dist/refusal.txt

# The example lot at 12.6%, at a station that has a dryer. At its own moisture, nothing changes.
readings=hosts/c/wet_lot.txt
dist/station "$standard" < "$readings" > dist/ticket.txt
diff hosts/c/wet_ticket.txt dist/ticket.txt
sed 's/moisture .*/moisture 1120/' "$readings" | dist/station "$standard" > dist/ticket.txt
diff hosts/c/ticket.txt dist/ticket.txt
expect '/drying/d' 0 "For Supremo:
  the coffee is too wet
For Excelso:
  the coffee is too wet
Advice: don't sort"

bad_charge="a charge for drying has to be from 0 to 1,000,000,000 pesos"
expect 's/drying .*/drying -1 3000/' 1 "$bad_charge"
expect 's/drying .*/drying 50000 1000000001/; /weighed/d; /sieve 0/d' 1 "$bad_charge"
expect 's/drying .*/drying -1 3000/; s/sorting .*/sorting -1/' 1 "the cost of sorting is negative"
expect 's/drying .*/drying 50000/' 1 "line 4 isn't a reading"
expect 's/drying .*/drying 50000 3k/' 1 "can't read '3k' as a whole number"
expect '1s/^/drying 0 0\ndrying 0 0\n/' 1 "line 2 repeats 'drying'"

# A lot that needs only drying.
standard=dist/a_b_c.standard
cat > "$standard" <<END
defect black counts 1
grade A pays 24000 per kg
  moisture 10% to 12%
  at least 90% on screen 17
  at most 8 defects per 350 g
grade B pays 22000 per kg
  moisture 10% to 13%
  at most 20 defects per 350 g
grade C pays 18000 per kg
END
clean='/defect/d; /sieve 1[45]/d; s/sieve 17 .*/sieve 17 340000/; s/sieve 0 .*/sieve 0 10000/'
expect "$clean; s/moisture .*/moisture 1400/" 0 "500.000 kg of C at 18000 pays 9000000
For A:
  dry to 12.00%, which takes out 11.364 kg of water and costs 84092
  the sample loses 7.955 g, and the lot 11.364 kg
  488.636 kg of A at 24000 pays 11727264
For B:
  dry to 13.00%, which takes out 5.748 kg of water and costs 67244
  the sample loses 4.023 g, and the lot 5.748 kg
  494.252 kg of B at 22000 pays 10873544
Advice: dry for A, and gain 2643172 pesos after the cost of drying"
expect "$clean; s/moisture .*/moisture 900/" 0 "Advice: don't dry or sort"

# What's sieved out is given in tenths of a gram, unless a screen is emptied of some other weight.
standard=dist/a_b.standard
cat > "$standard" <<END
grade A pays 24000 per kg
  moisture 10% to 12%
  at least 90% on screen 17
grade B pays 20000 per kg
END
weighing() {
  echo "$clean; s/weighed .*/weighed $(($1 + $2))/"
  echo "s/sieve 17 .*/sieve 17 $1/; s/sieve 0 .*/sieve 0 $2/; s/moisture .*/moisture $3/"
}
expect "$(weighing 306000 44000 1100); /drying/d" 0 "sieve out 10.0 g from the pan"
expect "$(weighing 306000 44001 1100); /drying/d" 0 "sieve out 10.1 g from the pan"
expect "$(weighing 315000 35001 1100); /drying/d" 0 "sieve out 0.1 g from the pan"
expect "$(weighing 90 40 1100); /drying/d" 0 "sieve out all 0.040 g from the pan"
expect "$(weighing 300000 50000 1400)" 0 "For A:
  dry to 12.00%, which takes out 11.364 kg of water and costs 84092
  sieve out 16.3 g from the pan
  the sample loses 24.255 g, and the lot 34.650 kg
  465.350 kg of A at 24000 pays 11168400
Advice: dry and sort for A, and gain 934308 pesos after the cost of drying and sorting"

# A wet lot whose beans are just large enough is only dried.
expect "$(weighing 115000 35000 1290); s/weighed .*/sieve 18 200000/; s/lot .*/lot 50000/" 0 "For A:
  dry to 12.00%, which takes out 0.512 kg of water and costs 51536
  the sample loses 3.580 g, and the lot 0.512 kg
  49.488 kg of A at 24000 pays 1187712
Advice: dry for A, and gain 136176 pesos after the cost of drying"
