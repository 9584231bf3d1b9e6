#!/bin/sh
# Runs the built program, $PROGRAM, on jobs far larger than a real one, with the default tries.
set -eu

# The default tries take a few seconds, whatever the job. So a run gets 30 s of processor time.
ulimit -t 30

# Prints a job with $1 table rows, and $2 small pours that lie at $3 different places, half forward
# and half aft. $4 is more pours, as JSON. The nearest places are $5 metres from midships, or else one.
job() {
  awk -v rows="$1" -v pours="$2" -v places="$3" -v more="${4:-}" -v arm="${5:-1}" 'BEGIN {
    printf "{\"ship\": {\"hydrostatics\": ["
    for (i = 0; i < rows; i++) {
      weight = 1000 + 400000 * i / (rows - 1)
      printf "%s{\"weight\": %.3f, \"draft\": %.3f, \"balance_point\": 0,", (i ? "," : ""), weight, weight / 20000
      printf " \"moment_to_trim\": 1, \"moment_to_heel\": 100}\n"
    }
    printf "], \"limits\": {\"max_draft\": 21, \"max_trim_by_head\": 1, \"max_trim_by_stern\": 1, \"max_list\": 1}},"
    printf "\"start\": {\"weight\": 1000, \"forward\": 0}, \"pours\": [%s", more
    for (i = 0; i < pours; i++) {
      forward = (i % 2 ? 1 : -1) * (arm + int(i % places / 2) / 100)
      printf "%s{\"hold\": \"%d\", \"weight\": 1, \"forward\": %.3f}\n", (i ? "," : ""), i % places, forward
    }
    print "]}"
  }' > job.json
}

# Adds $1 discharges of a kilogram to the job, which are spread over its first $2 holds.
add_ballast() {
  sed '$ s/}$//' job.json > open.json
  awk -v discharges="$1" -v holds="$2" 'BEGIN {
    printf ", \"ballast\": ["
    for (i = 0; i < discharges; i++) {
      printf "%s{\"tank\": \"T\", \"hold\": \"%d\", \"weight\": 0.001, \"forward\": 0}\n", (i ? "," : ""), i % holds
    }
    print "]}"
  }' | cat open.json - > job.json
}

# Gives the job a min_stern_draft of $1.
add_least_stern() {
  sed "s/\"max_draft\"/\"min_stern_draft\": $1, &/" job.json > limited.json
  mv limited.json job.json
}

# Checks the exit code, and how the output begins.
expect_outcome() {
  code=0
  "$PROGRAM" job.json > out 2>&1 || code=$?
  if [ "$code" != "$1" ] || ! head -n 1 out | grep -qF -- "$2"; then
    echo "expected exit code $1 and '$2', but got $code and: $(head -n 1 out)"
    exit 1
  fi
}

# These two cancel out, but each lists the upright ship too far, so no order works.
# Neither is too big, since it would fit if she leaned the other way.
hopeless='{"hold": "P", "weight": 1, "forward": 0, "starboard": -150},
  {"hold": "S", "weight": 1, "forward": 0, "starboard": 150},'
hopeless=$(echo "$hopeless" | tr -d '\n')

job 100000 4000 4000
expect_outcome 0 'Found an order for 4,000 pours'

job 2 200000 2
expect_outcome 0 'Found an order for 200,000 pours'

# She starts level at just this draft, so the first pour has to go aft.
add_least_stern 0.05
expect_outcome 0 'Found an order for 200,000 pours'

job 20 16 16 "$hopeless"
expect_outcome 1 'Proved that no order works: every order'

job 20 40 40 "$hopeless"
expect_outcome 3 'Gave up'

job 20 200000 2 "$hopeless"
expect_outcome 3 'Gave up'

# Each of the many pours takes her from one trim limit to the other. These two take her half as far,
# so after every other pour the gentlest choice strands her in the middle.
halves='{"hold": "F", "weight": 1, "forward": 100}, {"hold": "A", "weight": 1, "forward": -100},'

job 2 200000 2 "$halves" 200
expect_outcome 0 'Found an order for 200,002 pours'

job 2 200000 2 "$halves$hopeless" 200
expect_outcome 1 'Proved that no order works: every order'

# These can come at any point, so there are too many selections to rule out.
level='{"hold": "M", "weight": 1, "forward": 0}, {"hold": "N", "weight": 1, "forward": 0},'

job 2 200000 2 "$halves$halves$hopeless$level" 200
expect_outcome 3 'Gave up'

# Every pour swings her more than twice as far as she has room for, at each of the table's rows.
job 100000 200000 100000 '' 500
expect_outcome 1 'each pour below is too big'

add_ballast 200000 100000
expect_outcome 1 'each pour below is too big'

job 100000 2000 2000
add_ballast 2000 1000
expect_outcome 0 'Found an order for 2,000 pours and 2,000 discharges'

# She starts on the table's first row, and her trim only lets the dry hold take 100 t by itself.
job 2 200000 2
add_ballast 100000 1
expect_outcome 0 'Found an order for 200,000 pours and 100,000 discharges'

# The dry hold is forward, and that much cargo in it lifts her stern out of the water.
add_least_stern 0
expect_outcome 1 'Proved that no order works: every order'

job 2 200000 2
add_ballast 100001 1
expect_outcome 1 'Proved that no order works: every order'

# She's too light to pump, and every hold is wet.
job 2 200000 10000
add_ballast 200000 10000
expect_outcome 1 'Proved that no order works: every order'

job 2 200000 10000
add_ballast 200000 9000
expect_outcome 3 'Gave up'

# The last pour is for a hold with ballast, but for a stray space.
sed 's/^]$/,{"hold": "8999 ", "weight": 1, "forward": 0}]/' job.json > slipped.json
mv slipped.json job.json
expect_outcome 2 'hold "8999" has ballast, but a pour names hold "8999 "'

# The most different steps that it never gives up on.
job 20 16 16 "$hopeless"
add_ballast 1 1
expect_outcome 1 'Proved that no order works: every order'

job 20 40 40 "$hopeless"
add_ballast 20 20
expect_outcome 3 'Gave up'
