#!/bin/sh
# Runs the laboratory example on its own file, on one with no bad row, on one with odd ids, on a
# million rows, and on half a million with a misspelled column.
set -eu

folder="tmp/samples_$$"
mkdir -p "$folder"
trap 'rm -rf "$folder"' EXIT

stet build demo/samples/main.stet -o "$folder/samples"

# Runs it on a file, and checks its exit code.
vet() {
  code=0
  "$folder/samples" "$1" > "$folder/printed" || code=$?
  [ "$code" = "$2" ] || { echo "$1: exited with $code"; exit 1; }
}

vet demo/samples/samples.csv 1
diff - "$folder/printed" <<END
[1].tare_grams: is more than the gross mass
[1].ph: must be at most 14
[2].material: must be one of soil, water
[2].gross_grams: must be a number
[2].id: repeats [1]
1 sample ready to import, 2 refused
END

head -n 2 demo/samples/samples.csv > "$folder/good.csv"
vet "$folder/good.csv" 0
echo "1 sample ready to import" | diff - "$folder/printed"

{
  head -n 1 demo/samples/samples.csv
  printf '%s\n' 'S-1,soil,2,1,7' 'S-1 ,soil,2,1,7' ',soil,2,1,'
} > "$folder/odd_ids.csv"
vet "$folder/odd_ids.csv" 1
diff - "$folder/printed" <<END
[2].id: must be text
2 samples ready to import, 1 refused
END

awk 'BEGIN {
  print "id,material,gross_grams,tare_grams,ph"
  for (row = 0; row < 1000000; row++) print "S-" row % 500000 ",soil,12.5,2.5,6.8"
}' > "$folder/twice.csv"
vet "$folder/twice.csv" 1
tail -n +500000 "$folder/printed" > "$folder/last"
diff - "$folder/last" <<END
[999999].id: repeats [499999]
500,000 samples ready to import, 500,000 refused
END

awk 'BEGIN {
  print "id,material,gross_grams,tare_grams,pH"
  for (row = 0; row < 500000; row++) print "S-" row ",soil,12.5,2.5,6.8"
}' > "$folder/misspelled.csv"
vet "$folder/misspelled.csv" 1
tail -n +500000 "$folder/printed" > "$folder/last"
diff - "$folder/last" <<END
[499999].pH: isn't a known field (did you mean "ph"?)
0 samples ready to import, 500,000 refused
END
