# Notes

## Open questions
None.

## Rules that must always hold
1. Pictures are given out in the sheet's order.
2. A picture that I identified goes to the pupil that I named.
3. No picture is in two pupils' portfolios, even after I correct something and run it again. (README.md says which copies this covers.)
4. Where equally good alignments disagree about a picture, it waits in the unsorted folder. Where they agree, it's filed.
5. A preview changes nothing.
6. I never lose a picture: the camera roll isn't touched, and nothing in a portfolio is overwritten.
7. While any picture waits, I'm told which one to identify next, and it's one of those that wait.
8. Unless I say `--one-lesson`, a roll with a pause of over 30 minutes changes nothing on the disk, whatever I identify.
9. Two pictures that were in one burst are still in one burst after I leave out a third that had no answer.
10. A raw file that borrows its JPEG's time goes where that JPEG goes, unless my answers part them.
11. Pictures that are tied as one piece go to the same place, apart from those that I leave out.
12. I'm never told "Nothing is in doubt" while a suspect pause lies between two pupils' pictures.
13. A suspect pause only makes it ask: `--short` never changes where a picture goes.
14. With `--named`, each new copy in a portfolio starts with that portfolio's name.
15. `--named` never changes which folder a picture goes to.
16. Every answer counts, in whichever file or option I give it.
17. A warning about a retake or a file that's left never changes where a picture goes, or which files are copied or removed.

## Other rules
- A burst is the shots of one piece, or with `--burst turn` one pupil's whole turn. There, a burst that's too big for any row is aligned like any other.
- The best alignments have the fewest mishaps: for each row of the sheet, the difference between the pieces written down and the pieces photographed. The length of a pause never breaks a tie.
- Answers that go against the sheet's order are refused, and the refusal names the pictures.
- A pause of over 30 minutes is refused before any answer is read, in a preview too, and whatever `--gap` is. Exactly 30 minutes is accepted, and midnight means nothing.
- The sheet may be separated by commas, semicolons, tabs or bars, and has to be UTF-8. A cell with a quote in it has to be quoted, as a spreadsheet does. Cells after the second are ignored, and so is a first row that's a heading.
- A heading starts with the word "name", "pupil" or "student" ("picture", "photo" or "file" in a file of answers), and its second cell doesn't start with a digit. Its first cell can go on, as in `Pupil's name` or `Filename`, but only with those words and "name", "of", "the", "first", "last", "full" or "and". Any other first row is read or refused like the rest.
- Rows with the same name, ignoring case, are turns of one pupil, and the preview says so. Two pupils who share a name have to be written differently.
- A name can't be "unsorted" or "-", start with a dot, or have a slash or a control character in it.
- A pupil who wrote 0 pieces gets no pictures, unless one is identified as theirs. A row of 0 pieces joins the alignment once a dated picture is identified as its pupil's, even if they have another row, so a true answer can put a neighbor's filed picture in doubt. A sheet with no row left to align is refused.
- Only files directly in the roll that have a picture's extension count. Others, including links and folders, are listed as skipped. Hidden files are ignored.
- The camera's clock is taken as it is, with no time zone. Pictures with the same time are in the order of their names, and with `--burst turn` they count as one piece.
- A picture with no capture time borrows that of the roll's dated pictures with exactly its name up to the last dot, left out or not, if they all have the same time, to the millisecond. It's then dated for every rule of the sorting. `--file-times` borrows no times.
- A picture that's still undated takes no part in the alignment, and counts as no piece even once it's identified. It waits in unsorted until it's identified, and is asked about last. WebP, CR3 and RAF files count as pictures, but their Exif data isn't read.
- Identifying a picture settles its whole burst, but `-` leaves out just that picture. It goes to nobody and counts as no piece, but pauses are measured between all dated pictures, left out or not. A burst with nothing else in it isn't numbered or counted.
- A burst with pictures that were identified as different pupils' is broken up between them, but not between tied shots. Pictures with the same time, such as a raw file and its JPEG, stay together, unless two of them were identified as different pupils'.
- If 1.jpg and 2.jpg have the very same time and I identify them as Ann's and Ben's, the burst is broken up at every picture between them by name. That's my answers parting them (rule 10): 2.cr3 is aligned by itself, and can wait or go to Ann, until I identify it too.
- A shot is all the dated pictures of one time, left out or not. `--retake` ties a picture's shot to the shot before it, even if that one is all left out, and no burst ends between the two. Shots that are tied in a row are a chain, which with `--burst turn` counts as one piece, or none if it's all left out.
- A retake may also be identified or left out, and saying it twice is harmless. It's refused if the picture is unknown, undated or in the first shot. `.retake` is only read in a file of answers, and in lower case.
- The summary ends with a line for each numbered burst after the first that starts with a shot that I called a retake, in order of time. It names that burst's first picture, the last of the burst before, and the chain's first. That's so with `--burst turn` too, and even if the two bursts are identified as different pupils'.
- A chain that holds pictures identified as different pupils' is refused, naming two of them, even if those two have the same time.
- The limit for a short pause ignores my answers. Of the pauses longer than the gap between one dated picture and the next, the longest N are kept, where N is one less than the number of rows with a count above 0. The limit is half of the middle one, or of the longer of two middle ones, or 0 if there are none.
- The pause between two neighboring numbered bursts runs from the earlier's last picture to the later's first, and those are the two that are named. It's suspect if it's above 0 and under the limit, no left-out picture was taken strictly within it, and at least one of the bursts has no identified picture. With `--burst turn`, none is, whatever `--short` says.
- Suspects rank shortest first, in whole milliseconds, and then earliest. They're printed in whole seconds, rounded down.
- The first five suspects are listed while any picture waits, even an undated one, if the summary counts a retake. When nothing waits, I'm asked to check the first suspect whose bursts go to different pupils.
- I'm never asked to check a suspect pause within one pupil's work, even though a retake there can hide a missed piece. One pupil's pieces come quickly, so I'd be checking about half of them.
- An answer always means the roll's picture of that name, whatever folder is written in front of it. A name that can't be printed is suggested in the form `$'caf\xe9.jpg'`, which bash and zsh read.
- An answer that names an unknown picture or pupil, or gives one picture two names, is refused, even if the two are in different files or options. So is a run with any file of answers that can't be read.
- No record of copies is kept. A copy is known by its name and bytes. The name is its picture's, perhaps numbered, and perhaps after a pupil's name and ` - `. That can be any pupil on the sheet or with a marked folder, in any case, so a named copy is still known if I move it, or leave off `--named`.
- If the roll has both 1.jpg and `Ann - 1.jpg`, a file named `Ann - 1.jpg` is a copy of the one whose bytes it has. If that's both, it counts for both, and stays if either belongs there.
- A copy keeps its picture's name and modification time. If another file has that name, it becomes NAME~2.jpg, and so on. A number is skipped if the roll has a picture of that name, with `--named` too.
- With `--named`, a new copy's name starts with its folder's, as that's spelled on the disk, and ` - `, even if the picture's name already does. Copies in unsorted get no prefix, whatever that folder's case. A name that's too long for the disk isn't shortened, and the copying fails.
- An existing portfolio is used even if its name is in another case.
- Old copies are looked for in unsorted, in the folders of the sheet's pupils (in any case, so in both `Ann` and `ann`), and in folders that an earlier run marked with a hidden `.portfolio` file. A copy that was edited or renamed is left alone, and no folder is removed.
- A run that's killed may leave a hidden draft of a copy. The next run with `--copy` removes it, without a word.
- The report names a file that may be an edited copy in the wrong folder: it has a name that a picture's copy could have and other bytes. Times only excuse it if both it and the picture have one, and they differ once fractions of a second are dropped.
- For that comparison, a file with no capture time borrows one from the pictures in its own folder, by the roll's rule, before the run changes anything. So `Ann - 1~2.cr3` borrows only from `Ann - 1~2.jpg` and the like. The roll's picture borrows too, and file times are never compared, even with `--file-times`. If a namesake can't be read, nothing is borrowed.
- After the lines on edited copies, the report names each renamed copy in the wrong folder: a file that isn't known as a copy, has a picture's exact bytes, and whose name ends with ` - ` and that picture's name, perhaps numbered. A left-out picture belongs in no folder. A file that's such a copy of two pictures is only named if neither belongs there, and one that can't be read isn't named. In the right folder it doesn't count as the picture's copy, so another is made.
