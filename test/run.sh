#!/bin/sh
# Runs the example through the built program, $PROGRAM. It starts in an empty folder.
set -eu
example=$(dirname "$0")/../example

# Runs the program, saves what it prints in the files out and err, and checks its exit code.
expect_exit() {
  expected_code=$1
  shift
  exit_code=0
  "$PROGRAM" "$@" > out 2> err || exit_code=$?
  if [ "$exit_code" != "$expected_code" ]; then
    echo "$*: expected exit code $expected_code, but got $exit_code: $(cat err)"
    exit 1
  fi
}

expect_text() {
  grep -qF -- "$2" "$1" || { echo "expected '$2' in $1, but got: $(cat "$1")"; exit 1; }
}

cp "$example/plan.csv" .
sh "$example/instrument.sh" run

expect_exit 1 check plan.csv run
expect_text out 'Proposed correction: tray T1 went in backward.'
code=$(tail -n 1 out | sed 's/.* //')

# A measurement that's still open for writing stops the correction.
exec 3>> run/T1-B2/spectrum
expect_exit 2 apply plan.csv run "$code"
expect_text err 'run/T1-B2/spectrum is still being written'
exec 3>&-

# So does one in a folder of its own.
mkdir run/T1-B2/raw
exec 3>> run/T1-B2/raw/scan
expect_exit 2 apply plan.csv run "$code"
expect_text err 'run/T1-B2/raw/scan is still being written'
exec 3>&-

# A link isn't taken for a well's folder.
mv run/T1-C2 elsewhere
ln -s ../elsewhere run/T1-C2
expect_exit 2 apply plan.csv run "$code"
expect_text err 'the run has no folder T1-C2'
rm run/T1-C2
mv elsewhere run/T1-C2
[ ! -e run/corrections ]

# A measurement stays the same file, with the same times.
before=$(stat -c '%i %y %z' run/T1-C2/reading.txt)
expect_exit 0 apply plan.csv run "$code"
[ "$(stat -c '%i %y %z' run/T1-A1/reading.txt)" = "$before" ]
expect_text run/T1-A1/T1-A1.label Pt-ref
expect_text run/T1-A1/T1-C2.label.before-1 Ni-04

expect_exit 0 check plan.csv run

# An interrupted correction waits for an open file too, wherever its folder has got to.
expect_wait_for() {
  files_before=$(ls -R stopped)
  exec 3>> "stopped/$1/reading.txt"
  expect_exit 2 finish stopped
  expect_text err "stopped/$1/reading.txt is still being written"
  expect_exit 2 apply plan.csv stopped "$code"
  expect_text err "stopped/$1/reading.txt is still being written"
  exec 3>&-
  [ "$(ls -R stopped)" = "$files_before" ]
  expect_exit 0 finish stopped
}

sh "$example/instrument.sh" stopped
mkdir stopped/corrections
cp run/corrections/1.json stopped/corrections
expect_wait_for T1-B2
for folder in T1-A1 T1-B1 T1-B1.parked; do
  rm stopped/corrections/1.done
  mv stopped/T1-B2 stopped/T1-B1.parked
  expect_wait_for $folder
done

# It doesn't wait for a folder that stays put, or once it's done.
rm stopped/corrections/1.done
expect_exit 0 finish stopped 3>> stopped/T2-A1/reading.txt
expect_exit 0 finish stopped 3>> stopped/T1-A1/reading.txt

# A folder that's only relabeled waits for an open file too, before and after it's approved.
sh "$example/instrument.sh" short
printf '%s\n' A1:90 B1:50 C1:0 C2:0 | while IFS=: read -r well reading; do
  echo "$reading" > "short/T1-$well/reading.txt"
done
expect_exit 1 check --empty=-0.2:0.2 plan.csv short
expect_text out 'Proposed correction: row C of tray T1 was skipped.'
short_code=$(tail -n 1 out | sed 's/.* //')
expect_exit 2 apply --empty=-0.2:0.2 plan.csv short "$short_code" 3>> short/T1-C2/reading.txt
expect_text err 'short/T1-C2/reading.txt is still being written'
[ ! -e short/corrections ]
expect_exit 0 apply --empty=-0.2:0.2 plan.csv short "$short_code"
rm short/corrections/1.done
expect_exit 2 finish short 3>> short/T1-C2/reading.txt
expect_text err 'short/T1-C2/reading.txt is still being written'
expect_exit 0 finish short

# Looking for a folder whose record is gone, finish follows no link and opens no pipe.
sh "$example/instrument.sh" lost
mkdir outside
touch outside/T1-A1.label.before-1 lost/notes.txt
ln -s ../outside lost/link
ln -s nowhere lost/broken
mkfifo lost/pipe
expect_exit 0 finish lost

# It names the first in byte order, even if that name isn't UTF-8.
cp -R outside lost/é-second
cp -R outside "lost/$(printf '\200')-first"
expect_exit 2 finish lost
expect_text err "-first was relabeled and isn't in its place"

# A report that can't be written is a failure, and doesn't pass for a verdict.
expect_lost_output() {
  exit_code=0
  "$PROGRAM" "$@" > /dev/full 2> err || exit_code=$?
  [ "$exit_code" = 2 ] || { echo "$* > /dev/full: expected 2, but got $exit_code"; exit 1; }
  expect_text err 'the command ran to its end, but its output was lost'
}

sh "$example/instrument.sh" unseen
expect_lost_output check plan.csv unseen
expect_lost_output finish unseen
expect_lost_output apply plan.csv unseen "$code"
[ -e unseen/corrections/1.done ]
expect_lost_output check plan.csv unseen

# The command that's printed works in a shell, whatever byte the names begin with.
plate() { "$PROGRAM" "$@"; }
sh "$example/instrument.sh" original
for byte in $(seq 1 46) $(seq 48 255); do
  name=$(printf "\\$(printf %03o "$byte")x")
  cp plan.csv "./$name.csv"
  cp -R original "./$name"
  expect_exit 1 check -- "$name.csv" "$name"
  eval "$(LC_ALL=C sed '1,/^To approve it/{s/^To approve it, run: //p;d;}' out)" > /dev/null
  [ -e "./$name/corrections/1.done" ]
done

# So does its --ignore, whatever a tray is called.
for tray in '-T 1' "it's" 'a,"b"=$c*' 'é-A1'; do
  rm -rf odd
  mkdir odd
  quoted=$(printf %s "$tray" | sed 's/"/""/g')
  echo tray,well,sample,low,high > odd.csv
  printf '%s\n' A1:90:0 A2:50:7 B1:10:50 B2:0:90 | while IFS=: read -r name planned reading; do
    echo "\"$quoted\",$name,ref,$planned,$planned" >> odd.csv
    mkdir "odd/$tray-$name"
    echo ref > "odd/$tray-$name/$tray-$name.label"
    echo "$reading" > "odd/$tray-$name/reading.txt"
  done
  expect_exit 1 check "--ignore=$tray-B1" odd.csv odd
  eval "$(sed -n 's/^To approve it, run: //p' out)" > /dev/null
  [ -e odd/corrections/1.done ]
done

# README.md's examples run as they're shown, and the first prints what's shown there.
expect_in_readme() {
  case "$(cat "$example/../README.md")" in
    *"$(sed 's/^./    &/' out)"*) ;;
    *) echo "README.md doesn't show: $(cat out)"; exit 1 ;;
  esac
}

mkdir tmp
ln -s "$example" example
sed -n 's/^    \(sh example\/\|tmp\/plate \)/\1/p' "$example/../README.md" > commands
while read -r program arguments <&3; do
  case "$program $arguments" in
    'tmp/plate check'*) eval "expect_exit 1 $arguments" ;;
    'tmp/plate apply'*) eval "expect_exit 0 $arguments" ;;
    *) eval "$program $arguments" ;;
  esac
  case "$arguments" in *'plan.csv tmp/run'*) expect_in_readme ;; esac
done 3< commands
expect_text tmp/run/corrections/1.json 'tray T1 went in backward'
expect_text tmp/skipped/corrections/1.json 'row B of tray T1 was skipped'
expect_text tmp/poisoned/corrections/1.json 'T1-B1 is ignored'
