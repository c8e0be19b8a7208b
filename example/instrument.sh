#!/bin/sh
# Makes the folder $1, as the instrument would for plan.csv if tray T1 went in backward.
# If $2 is "skipped", T1 goes in the right way round, but its row B is skipped.
# If it's "poisoned", T1 goes in backward, and its Pd-ref reads far too low.
set -eu
mkdir "$1"
cd "$1"
while read -r folder reading if_skipped label; do
  if [ "${2-}" = skipped ]; then reading=$if_skipped; fi
  if [ "${2-} $folder" = "poisoned T1-B2" ]; then reading=12.4; fi
  mkdir "$folder"
  echo "$label" > "$folder/$folder.label"
  echo "$reading" > "$folder/reading.txt"
done <<END
T1-A1 61.2 90.3 Pt-ref
T1-A2 1.1  22.7 Ni-01
T1-B1 35.4 0.1  Pd-ref
T1-B2 48.9 -0.1 Ni-03
T1-C1 22.7 48.9 silica
T1-C2 90.3 35.4 Ni-04
T2-A1 17.5 17.5 Co-01
T2-A2 88.6 88.6 Pt-ref
T2-B1 41.8 41.8 Co-02
T2-B2 0.9  0.9  silica
T2-C1 0    0
T2-C2 0    0
END
