# Notes

## Open questions
None.

## Rules that must always hold
1. Pictures are given out in the sheet's order.
2. Every answer counts, in whichever file or option I give it: a picture that I identified goes to the pupil that I named.
3. No picture is in two pupils' portfolios, even after I correct something and run it again. (README.md says which copies this covers.)
4. Where equally good alignments disagree about a picture, it waits in the unsorted folder. Where they agree, it's filed.
5. A preview changes nothing.
6. I never lose a picture: the camera roll isn't touched, and nothing in a portfolio is overwritten.
7. While any picture waits, I'm told which one to identify next, and it's one of those that wait.
8. Unless I say `--one-lesson`, a roll with a pause of over 30 minutes changes nothing on the disk, whatever I identify.
9. Two pictures that were in one burst are still in one burst after I leave out a third that had no answer.
10. A raw file that borrows its JPEG's time goes where that JPEG goes, unless my answers part them.
11. Pictures that are tied as one piece go to the same place, apart from those that I leave out.
12. I'm never told "Nothing is in doubt" while a suspect pause lies between two pupils' pictures.
13. `--short`, `--named` and the warnings never change which folder a picture goes to, and no warning changes which files are copied or removed.
14. With `--named`, each new copy in a portfolio starts with that portfolio's name.

## Other rules

### The sheet and the answers
- The sheet may be separated by commas, semicolons, tabs or bars, and has to be UTF-8. A cell with a quote in it has to be quoted, as a spreadsheet does. Cells after the second are ignored, and so is a first row that's a heading.
- A heading starts with the word "name", "pupil" or "student" ("picture", "photo" or "file" in a file of answers), and its second cell doesn't start with a digit. Its first cell can go on, as in `Pupil's name` or `Filename`, but only with those words and "name", "of", "the", "first", "last", "full" or "and". Any other first row is read or refused like the rest.
- Rows with the same name, ignoring case, are turns of one pupil, and the preview says so. Two pupils who share a name have to be written differently.
- A name can't be "unsorted" or "-", start with a dot, or have a slash or a control character in it.
- An answer always means the roll's picture of that name, whatever folder is written in front of it. A name that can't be printed is suggested in the form `$'caf\xe9.jpg'`, which bash and zsh read.
- An answer that names an unknown picture or pupil, or gives one picture two names, is refused, even if the two are in different files or options.
- A retake may also be identified or left out, and saying it twice is harmless. `.retake` is only read in a file of answers, and in lower case.
- When answers go against the sheet's order, or tie two pupils' pictures as one piece, the refusal names two of the pictures. Such a tie is refused even if those two have the same time.

### The roll
- Only files directly in the roll that have a picture's extension count. Others, including links and folders, are listed as skipped. Hidden files are ignored.
- The camera's clock is taken as it is, with no time zone, and midnight means nothing. Pictures with the same time are in the order of their names.
- A pause of over 30 minutes is refused before any answer is read, whatever `--gap` is.

### Sorting
- Retakes and missed pieces are counted for each row of the sheet, as the difference between the pieces written down and the pieces photographed. The length of a pause never breaks a tie between alignments.
- A left-out picture counts as no piece, and a burst with nothing else in it isn't numbered or counted.
- Shots that are tied in a row are a chain. With `--burst turn`, a shot counts as one piece, and so does a chain, unless it's all left out.
- A row of 0 pieces joins the alignment even if its pupil's identified picture fits another of their rows, so a true answer can put a neighbor's filed picture in doubt.
- If 1.jpg and 2.jpg have the very same time and I identify them as Ann's and Ben's, the burst is broken up at every picture between them by name. That's my answers parting them (rule 10): 2.cr3 is aligned by itself, and can wait or go to Ann, until I identify it too.

### Suspect pauses and retakes
- The limit for a suspect pause ignores my answers. Of the pauses longer than the gap between one dated picture and the next, the longest N are kept, where N is one less than the number of rows with a count above 0. The limit is half of the middle one, or of the longer of two middle ones, or 0 if there are none.
- The pause between two bursts runs from the earlier's last picture to the later's first, and those are the two that are named. A pause of 0 isn't suspect, and a left-out picture only clears one from strictly within it.
- Suspect pauses are compared in whole milliseconds, and the earlier of two equal ones comes first. They're printed in whole seconds, rounded down, and are listed even if only an undated picture waits.
- The lines on retakes of left-out pictures end the summary, in order of time. There's one for each burst after the first that starts with a retake, with `--burst turn` too, and even if the two bursts are identified as different pupils'. It names that burst's first picture, the last of the burst before, and the chain's first.

### Copies
- No record of copies is kept. A copy is known by its name and bytes, and the pupil's name in front can be that of any pupil on the sheet or with a marked folder, in any case. So a named copy is still known if I move it.
- A file can be a copy of two pictures. If the roll has both 1.jpg and `Ann - 1.jpg`, a file named `Ann - 1.jpg` counts for each whose bytes it has. Such a file stays if either picture belongs there, and if it's a renamed copy, it then isn't reported.
- A copy keeps its picture's modification time. Its number skips any that would give it the name of another of the roll's pictures, with `--named` too.
- `--named` adds the folder's name even if the picture's name already starts with it, and adds none in unsorted, whatever that folder's case. A name that's too long for the disk isn't shortened, and the copying fails.
- An existing portfolio is used even if its name is in another case, and old copies are looked for in both `Ann` and `ann`. No folder is removed, and a killed run's hidden drafts are removed without a word.

### Warnings about files that are left
- A file may be an edited copy if it has other bytes than a picture, and a name that its copy could have. Its namesakes go by its whole name, so `Ann - 1~2.cr3` borrows only from `Ann - 1~2.jpg` and the like. They count even if the same run removes them, and nothing is borrowed if one can't be read. File times are never compared.
- A renamed copy is a file that isn't known as a copy, has a picture's exact bytes, and has a name that ends with ` - ` and that picture's, perhaps numbered. These are listed after the edited copies. In the right folder one doesn't count as the picture's copy, so another is made.
- For both warnings, a left-out picture belongs in no folder.
