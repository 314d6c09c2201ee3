# Notes

## Open questions
- **Is a burst one piece, or one pupil's whole turn?** The spec doesn't say. It's taken to be the shots of one piece, and `--burst turn` gives the other reading.
- **What makes one alignment better than another?** It's taken to be fewer mishaps: for each row of the sheet, the difference between the pieces written down and the pieces photographed. The length of a pause never breaks a tie, since a guess could put a child's work in another's portfolio. The price is that a retake and a missed piece between the same two identified pictures cancel out unseen.
- **What if the identified pictures contradict the sheet's order?** Both rules can't be kept, so the command refuses, and names the pictures.

## Rules that must always hold
1. Pictures are given out in the sheet's order.
2. A picture that I identified goes to the pupil that I named.
3. No picture is in two pupils' portfolios, even after I correct something and run it again.
4. Where equally good alignments disagree about a picture, it waits in the unsorted folder. Where they agree, it's filed.
5. A preview changes nothing.
6. I never lose a picture: the camera roll isn't touched, and nothing in a portfolio is overwritten.
7. While any picture waits, I'm told which one to identify next, and it's one of those that wait.
