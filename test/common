# What the scripts for large inputs share.

failed=0

complain() {
  echo "$*" >&2
  failed=1
}

# Writes a camera of 60 sensors, each with 3 dead columns.
camera() {
  awk 'BEGIN {
    for (i = 0; i < 60; i++) {
      print "sensor S" i, i % 10 * 2250, int(i / 10) * 4250, 2048, 4096
      for (k = 0; k < 3; k++) print "column S" i, k * 680 + i * 37 % 680
    }
  }'
}

# Writes a log of $1 dithered exposures, which goes round $2 by $2 fields.
taken() {
  awk -v n="$1" -v f="$2" 'BEGIN {
    for (i = 0; i < n; i++)
      print "taken", i % f * 22500 + i * 617 % 2401 - 1200,
        int(i / f) % f * 25500 + i * 953 % 2399 - 1200, 90
  }'
}

# Writes a night of 10 hours, and four candidates near each of 10 by 10 fields.
tonight() {
  awk 'BEGIN {
    print "night 36000\nreadout 20\nslew 2000"
    for (i = 0; i < 400; i++)
      print "candidate", i % 10 * 22500 + i * 617 % 2400 - 1200,
        int(i / 10) % 10 * 25500 + i * 953 % 2400 - 1200, 90
  }'
}

# Takes a case's name, its most megabytes and seconds, and any options. It runs the program on the
# file `input`, and writes the file `out`. The seconds are processor time, so a busy machine doesn't
# reach them. The megabytes are real memory, which is only watched where there's a /proc.
run() {
  name=$1 megabytes=$2 seconds=$3
  shift 3
  (ulimit -t "$seconds"; exec "$PROGRAM" input "$@" > out) &
  pid=$!
  while peak=$(grep -s VmHWM "/proc/$pid/status"); do
    if [ "$(echo "$peak" | tr -cd 0-9)" -gt $((megabytes * 1000)) ]; then
      complain "$name: took more than $megabytes MB"
      kill "$pid"
      break
    fi
    sleep 0.1
  done
  wait "$pid" || complain "$name: stopped with exit code $?"
}

has_line() {
  tr -s ' ' < out | grep -qxF -- "$1" || complain "$name: the report has no line '$1'"
}

# Compares the whole report with one in reports/.
is_report() {
  diff "$(dirname "$0")/reports/$1" out >&2 || complain "$name: the report isn't $1"
}
