# Reviews

## 2027-01-07, of f667e2a

I found two bugs. Below, a time such as 30s is a picture's capture time, counted from the first, and each command starts with `portfolios roll sheet.csv out`.

### Bugs

**1. With two files of answers, the first is ignored without a word, and its pictures are misfiled.**
- Input: the sheet is `Ann,1` `Ben,1` `Cara,1`, and 1.jpg, 2.jpg and 3.jpg are at 0s, 30s and 60s. a.csv has `2.jpg,Ann`. Run with `--identified a.csv --copy`, which asks about 3.jpg. Put `3.jpg,Cara` in b.csv, and run with `--identified a.csv --identified b.csv --copy`.
- Right answer: 2.jpg stays with Ann, or else the command is refused. SPEC.md says that every picture the teacher identified is honored (rule 2 in NOTES.md). The other two ways of answering can be repeated, and README.md says to give all answers on every run.
- What it did: it removed 2.jpg from Ann, copied it to Ben, said "Nothing is in doubt" and exited with 0. It doesn't complain even if the first file doesn't exist.

**2. A picture ends up in two portfolios with no warning, after an edit in the roll drops its capture time.**
- Input: the sheet is `Ann,1` `Ben,1`, and 1.jpg and 2.jpg are at 0s and 30s. Run with `--copy`. Replace roll/1.jpg with an edited version that has no Exif data, and run with `--copy -i 1.jpg=Ben -i 2.jpg=Ben`.
- Right answer: "Left in Ann, but may be edited copies that don't belong there: 1.jpg". README.md's last table promises that for a picture edited in the roll, unless the edit gave it another capture time, and this one gave it none. The line is printed if the edit keeps the time, or if it's the copy that loses it.
- What it did: out/Ann and out/Ben both have a 1.jpg. The report doesn't mention Ann's, and says "No pictures for: Ann" and "Nothing is in doubt".

### For the owner to decide

I saw each of these. They follow the rules as written, but could hurt.

1. **Should earlier lessons' raw files be called possible edited copies?** File 1.jpg and 1.cr3 for Ann. Next week the camera reuses those names, and they go to Ben. Ann's own 1.cr3 is now among the "edited copies that don't belong there", which invites deleting what may be its only copy. After 30 lessons of 30 pupils with reused names, a preview listed 833 rightly filed CR3 files, and read 27 GB. That took 16 s with sparse files, against 0.7 s with an empty output folder. I didn't time a real disk.
2. **Should an undated picture be taken from the pupil that it was filed for?** If last week's JPEGs are moved out of the roll but their CR3 files aren't, no second lesson is noticed. `--copy` moves those raw files from their portfolios to unsorted, and answering `-` then removes them from every folder. The removals are reported.
3. **Should a duplicate of a portfolio be emptied?** `cp -r out/Ann out/Display` copies the hidden `.portfolio` mark too, so the next `--copy` removes this roll's pictures from Display. That's reported.
4. **Should a copy keep another pupil's name?** Move `Ann - 1.jpg` to Ben's folder by hand, and run with `--named --copy -i 1.jpg=Ben`. It says "The portfolios are up to date", and Ben's work would go home with Ann's name on it.
5. **Should a note be able to swallow a row?** With `"` as a ditto mark, the rows `Ann,1,clay` `Ben,1,"` `Cara,1,"` are valid CSV for just Ann and Ben. Two pictures are then filed for them under "Nothing is in doubt", and Cara is never mentioned. A file of answers loses an answer in the same way.
6. **With `--burst turn`, should a raw file and its JPEG ever be two pieces?** They are if only one records the fraction of a second. With `Ann,1` `Ben,2` and just one shot, 1.dng at 0s and 1.jpg at 0.5s, both go to Ben under "Nothing is in doubt".
7. **Are README.md's warnings enough?** These all happen as it says:
   - After the folder Anne is renamed Ann, `Anne - 1.jpg` stays there, unreported, when the picture goes to Ben (the open question in NOTES.md).
   - A second lesson 25 minutes after the first, in the same roll, moves the first one's pictures to other pupils and to unsorted.
   - A 6s pause within one pupil's work isn't asked about, so a retake there can hide a missed piece.
   - With `--burst turn` and no pauses, one pupil gets the whole roll, under "Nothing is in doubt".

### What else I tried, and found right

- 3,200 drawn runs with `--copy`, compared with a brute-force model written for this review. They had ties, pauses at the gap, rows of 0, repeated pupils, answers, retakes, both kinds of burst, `--named` on and off, two lessons in one output folder, and names such as `Ann - B`, `1~2.jpg` and `Ann - 1.jpg`.
- Sheets with a byte-order mark, lone CRs, huge counts, and Persian and accented names. The years 0 and 9999, odd values for options, and a file name of 255 bytes.
- The same picture under four names, pictures that are empty or cut short, and a picture removed during a run.
- Links for the roll, the output folder and a portfolio, one output folder inside another, a sheet from a pipe, the report piped back in, and a full disk for the report.
- A killed run, followed by two at once.
- Previews of 2,000 bursts for 35 pupils (3 s), and 700 for 300 pupils (under 1 s).

I had no pictures from a real camera, and ran only made-up JPEG data and stand-ins for raw files.

## 2027-01-07, second review, of a7c2ce8

I looked where the review above didn't, and found one small bug. The code hasn't changed since that review, so its two bugs are still open. Times and commands are written as they are there.

### Bug

**A picture ends up in two portfolios with no warning, after an edit keeps its date and time but drops the fraction of a second.**
- Input: the sheet is `Ann,1` `Ben,1`. 1.jpg has the DateTimeOriginal `2027:01:06 09:00:00` and the SubSecTimeOriginal `25`, and 2.jpg is at 30s. Run with `--copy`. Replace out/Ann/1.jpg with an edited version that has the same DateTimeOriginal and no SubSecTimeOriginal, and run with `--copy -i 1.jpg=Ben`.
- Right answer: "Left in Ann, but may be edited copies that don't belong there: 1.jpg". README.md's last table promises that "unless the edit gave it another capture time". This edit gave it no other, and the program's own table shows both versions as 09:00:00. The line is printed if the copy keeps the fraction, or loses its whole time.
- What it did: out/Ann and out/Ben both have a 1.jpg. The report doesn't mention Ann's, and says "No pictures for: Ann" and "Nothing is in doubt". The same happens if it's roll/1.jpg that's edited so. Unlike in bug 2 above, both files have a time.

### For the owner to decide

I saw each of these. They follow the rules as written, but could hurt.

1. **Should one answer settle a burst that may be several pupils' work?** Three PNG files for `Ann,1` `Ben,1` `Cara,1` have modification times within 3s, as after a plain `cp`. With `--file-times`, it asks about 1.png, and the true answer files all three for Ann, under "Nothing is in doubt". The signs are "2 missed pieces" and "No pictures for: Ben, Cara". With Exif times, a pupil whose picture comes within 3s of the one before loses it in the same way. README.md's only warning of this is for `--burst turn`.
2. **Should a raw file borrow a time without a word?** File 1.jpg and 1.cr3 for Ann, and then clear just the JPEGs from the roll. Next week the camera reuses the name 1.jpg, for Cara. Ann's 1.cr3 is shown with the new date, removed from Ann and filed for Cara, under "Nothing is in doubt". The removal is reported, but nothing marks the time as borrowed. In question 2 above, the file at least waited.
3. **Should a `--retake` that joins nothing be accepted in silence?** The sheet is `Ann,1` `Ben,1` `Cara,1`. 1.jpg, x.jpg, 2.jpg and 3.jpg are at 0s, 5s, 10s and 40s, where x.jpg is a blur and 2.jpg is Ann's piece again. With `-i x.jpg=-`, adding `--retake 2.jpg` changes nothing in the report, and 2.jpg goes to Ben under "Nothing is in doubt". It's tied only to x.jpg, which the table lists at the bottom, and not between the two.
4. **Should a failed run say what it has removed?** If a picture moves from Ann to Ben and the new copy can't be written, Ann's is already gone, and only the error is printed. The next run finishes the job, but neither ever says "Old copies removed". Those lines are the only sign of some mistakes, such as question 3 in the review above.
5. **Should a half-imported picture keep the plain name?** Run with `--named --copy` while roll/1.jpg is still cut short, and again once it's whole. Ann keeps the broken `Ann - 1.jpg` and gets the good one as `Ann - 1~2.jpg`. The report is the same as for a name that the camera reused, so the broken one could go home.
6. **Should names that look the same be one pupil?** `Ann Lee` with one space and with two, and `O'Neil` with a straight and a curly apostrophe, get two portfolios in two lessons, with no remark. So do the Turkish `Işık` and `IŞIK`, which differ only in case. But `Weiss` is filed in an existing `Weiß`, while the table says Weiss.
7. **Should a sheet with two pupils on a line be refused?** `Ann,1,Ben,1`, as from a paper sheet with two columns, is read as Ann and a note. She gets both pictures under "Nothing is in doubt", and Ben is never mentioned.

### What else I tried, and found right

- A teacher who truthfully follows every hint, through 1,995 drawn lessons and 10,927 previews. Each hint was accepted, and each lesson came to an end. The counts, the possible retakes and the pause to check matched a model written for this review, and so did the picture to identify, which I compared in the small classes.
  - With 30 pupils of one piece each, and 5% each of retakes and missed turns, none of 1,000 lessons ended with a picture misfiled.
  - With 2 to 7 pupils of up to three pieces, 20% retakes and 15% missed turns, 27 of 995 did. README.md warns that those can cancel out.
- 1,200 HEIC, PNG, TIFF and JPEG files built from the formats' layouts, with the Exif data early, late and across the 256 KiB mark, in both byte orders, and with decoy times in the JPEGs.
- 1,131 runs of a correction, each with one file system call made to fail. No picture was in two folders, each run that exited with 0 had the right report and files, and the next run always finished the job.
- Odd paths for the roll, the sheet and the output folder (`.`, `..` after a link, wildcards, bytes that aren't UTF-8), options before them, and answers from a pipe. Pupils called `--copy`, `Ann -`, `1.jpg` and the like, with `--named`. Pipes and broken links named like pictures.
- An output folder with 1,200 portfolios and 180,000 files (0.5 s), and a roll of 3,000 files (2 s), both with only 32 open files allowed. Two pictures of 4.4 GB work, but take 8.6 GB of memory.

I too had no pictures from a real camera, and no real editor. I didn't try a disk that ignores case, or a user who isn't root.
