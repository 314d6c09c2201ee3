#!/bin/sh
# Runs the built program, $PROGRAM, on real files. It starts in an empty folder.
set -eu

# Writes a small JPEG with the name $1, taken at $2 on the day of the lesson.
photo() {
  {
    printf '\377\330\377\341\000\110Exif\000\000MM\000\052\000\000\000\010'
    printf '\000\001\207\151\000\004\000\000\000\001\000\000\000\032\000\000\000\000'
    printf '\000\001\220\003\000\002\000\000\000\024\000\000\000\054\000\000\000\000'
    printf '2027:01:06 %s\000\377\331' "$2"
  } > "roll/$1"
}

expect_text() {
  grep -qF -- "$1" printed || { echo "expected '$1', but got: $(cat printed)"; exit 1; }
}

mkdir roll
photo IMG_01.jpg 09:00:00
photo IMG_02.jpg 09:00:20
photo IMG_03.jpg 09:00:40
photo IMG_04.jpg 09:00:42
photo IMG_05.jpg 09:01:00
photo IMG_06.jpg 09:01:20
printf 'Ann,2\nBen,1\nCara,1\n' > sheet.csv

"$PROGRAM" roll sheet.csv out > printed
expect_text 'IMG_03.jpg  unsorted (Ann or Ben)'
[ ! -e out ]

"$PROGRAM" roll sheet.csv out --copy > printed
cmp roll/IMG_01.jpg out/Ann/IMG_01.jpg
cmp roll/IMG_03.jpg out/unsorted/IMG_03.jpg

# A link can't lead the copies into the roll, or have its pictures removed as old copies.
ln -s ../roll out/Ben
code=0
"$PROGRAM" roll sheet.csv out --identify IMG_03.jpg=Ann --copy > printed 2>&1 || code=$?
[ "$code" = 3 ]
[ "$(ls -A roll | wc -l)" -eq 6 ]
rm out/Ben

"$PROGRAM" roll sheet.csv out --identify IMG_03.jpg=Ann --copy > printed
expect_text 'Nothing is in doubt.'
cmp roll/IMG_05.jpg out/Ben/IMG_05.jpg
[ -z "$(ls out/unsorted)" ]

# The limits in package.stet let it read every file of answers, and not just the last.
printf 'IMG_03.jpg,Ben\n' > a.csv
printf 'IMG_05.jpg,Cara\n' > b.csv
"$PROGRAM" roll sheet.csv out --identified a.csv --identified b.csv > printed
expect_text 'IMG_03.jpg  Ben (identified)'
expect_text 'IMG_05.jpg  Cara (identified)'
"$PROGRAM" --help | grep -e '--identified' > printed
expect_text '(can be repeated)'

# A named copy has its picture's bytes and modification time.
TZ=UTC touch -t 202601060900 roll/IMG_01.jpg
"$PROGRAM" roll sheet.csv named --named --copy > printed
cmp roll/IMG_01.jpg 'named/Ann/Ann - IMG_01.jpg'
[ "$(date -r roll/IMG_01.jpg +%s)" = "$(date -r 'named/Ann/Ann - IMG_01.jpg' +%s)" ]
"$PROGRAM" --help > printed
expect_text '--named'

mkdir scans
TZ=UTC touch -t 202701061001 scans/a.png
TZ=UTC touch -t 202701061000 scans/b.png
printf 'Ann,1\nBen,1\n' > scans.csv
"$PROGRAM" scans scans.csv out > printed
expect_text 'a.png    unsorted (no capture time)'
"$PROGRAM" scans scans.csv out --file-times > printed
expect_text '2027-01-06 10:00:00  b.png    Ann'
expect_text '2027-01-06 10:01:00  a.png    Ben'

# File times can show a second lesson too, and then not even the output folder is made.
TZ=UTC touch -t 202701061031.01 scans/c.png
code=0
"$PROGRAM" scans scans.csv new --file-times --copy > listed 2> printed || code=$?
[ "$code" = 1 ]
[ ! -s listed ]
[ ! -e new ]
expect_text 'between a.png (2027-01-06 10:01:00) and c.png (2027-01-06 10:31:01)'
