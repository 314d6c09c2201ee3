# Reviews

## 2027-01-07, of f667e2a

I found two bugs. Below, a time such as 30s is a picture's capture time, counted from the first, and each command starts with `portfolios roll sheet.csv out`.

### Bugs

**1. With two files of answers, the first is ignored without a word, and its pictures are misfiled.**
- Input: the sheet is `Ann,1` `Ben,1` `Cara,1`, and 1.jpg, 2.jpg and 3.jpg are at 0s, 30s and 60s. a.csv has `2.jpg,Ann`. Run with `--identified a.csv --copy`, which asks about 3.jpg. Put `3.jpg,Cara` in b.csv, and run with `--identified a.csv --identified b.csv --copy`.
- Right answer: 2.jpg stays with Ann, or else the command is refused. SPEC.md says that every picture the teacher identified is honored (rule 2 in NOTES.md). The other two ways of answering can be repeated, and README.md says to give all answers on every run.
- What it did: it removed 2.jpg from Ann, copied it to Ben, said "Nothing is in doubt" and exited with 0. It doesn't complain even if the first file doesn't exist.

**2. A picture ends up in two portfolios with no warning, after an edit in the roll drops its capture time.**
- Input: the sheet is `Ann,1` `Ben,1`, and 1.jpg and 2.jpg are at 0s and 30s. Run with `--copy`. Replace roll/1.jpg with an edited version that has no Exif data, and run with `--copy -i 1.jpg=Ben -i 2.jpg=Ben`.
- Right answer: "Left in Ann, but may be edited copies that don't belong there: 1.jpg". README.md's last table promises that for a picture edited in the roll, unless the edit gave it another capture time, and this one gave it none. The line is printed if the edit keeps the time, or if it's the copy that loses it.
- What it did: out/Ann and out/Ben both have a 1.jpg. The report doesn't mention Ann's, and says "No pictures for: Ann" and "Nothing is in doubt".

### For the owner to decide

I saw each of these. They follow the rules as written, but could hurt.

1. **Should earlier lessons' raw files be called possible edited copies?** File 1.jpg and 1.cr3 for Ann. Next week the camera reuses those names, and they go to Ben. Ann's own 1.cr3 is now among the "edited copies that don't belong there", which invites deleting what may be its only copy. After 30 lessons of 30 pupils with reused names, a preview listed 833 rightly filed CR3 files, and read 27 GB. That took 16 s with sparse files, against 0.7 s with an empty output folder. I didn't time a real disk.
2. **Should an undated picture be taken from the pupil that it was filed for?** If last week's JPEGs are moved out of the roll but their CR3 files aren't, no second lesson is noticed. `--copy` moves those raw files from their portfolios to unsorted, and answering `-` then removes them from every folder. The removals are reported.
3. **Should a duplicate of a portfolio be emptied?** `cp -r out/Ann out/Display` copies the hidden `.portfolio` mark too, so the next `--copy` removes this roll's pictures from Display. That's reported.
4. **Should a copy keep another pupil's name?** Move `Ann - 1.jpg` to Ben's folder by hand, and run with `--named --copy -i 1.jpg=Ben`. It says "The portfolios are up to date", and Ben's work would go home with Ann's name on it.
5. **Should a note be able to swallow a row?** With `"` as a ditto mark, the rows `Ann,1,clay` `Ben,1,"` `Cara,1,"` are valid CSV for just Ann and Ben. Two pictures are then filed for them under "Nothing is in doubt", and Cara is never mentioned. A file of answers loses an answer in the same way.
6. **With `--burst turn`, should a raw file and its JPEG ever be two pieces?** They are if only one records the fraction of a second. With `Ann,1` `Ben,2` and just one shot, 1.dng at 0s and 1.jpg at 0.5s, both go to Ben under "Nothing is in doubt".
7. **Are README.md's warnings enough?** These all happen as it says:
   - After the folder Anne is renamed Ann, `Anne - 1.jpg` stays there, unreported, when the picture goes to Ben (the open question in NOTES.md).
   - A second lesson 25 minutes after the first, in the same roll, moves the first one's pictures to other pupils and to unsorted.
   - A 6s pause within one pupil's work isn't asked about, so a retake there can hide a missed piece.
   - With `--burst turn` and no pauses, one pupil gets the whole roll, under "Nothing is in doubt".

### What else I tried, and found right

- 3,200 drawn runs with `--copy`, compared with a brute-force model written for this review. They had ties, pauses at the gap, rows of 0, repeated pupils, answers, retakes, both kinds of burst, `--named` on and off, two lessons in one output folder, and names such as `Ann - B`, `1~2.jpg` and `Ann - 1.jpg`.
- Sheets with a byte-order mark, lone CRs, huge counts, and Persian and accented names. The years 0 and 9999, odd values for options, and a file name of 255 bytes.
- The same picture under four names, pictures that are empty or cut short, and a picture removed during a run.
- Links for the roll, the output folder and a portfolio, one output folder inside another, a sheet from a pipe, the report piped back in, and a full disk for the report.
- A killed run, followed by two at once.
- Previews of 2,000 bursts for 35 pupils (3 s), and 700 for 300 pupils (under 1 s).

I had no pictures from a real camera, and ran only made-up JPEG data and stand-ins for raw files.
