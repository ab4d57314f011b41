# Reviews

## 2027-01-08, at 793b2ec

Three small bugs. None lights a wrong phrase, and each was seen in the built page, in Chromium.

### What was tried

- About 850 random steps in two tabs at once, often without waiting for the face: lines, names, shapes, colors, Regrow, Undo, Redo, keeping, letting go and reloads. A model written from README.md checked the lighting plan at all 1,440 minutes, the rude-word message, and 77 changes to kept faces. All agreed, and so did the two tabs.
- Replacing a kept clock from a link and getting it back, a link and a saved design cut short, full storage, Back to a page that had missed a change, tabs running two older versions, and double clicks on Save and Remove.
- Summer time, another time zone and a clock that's set back, all while the page was open.
- Accents, several alphabets, emoji, markup and invisible characters in phrases, and repeated names pasted at once.
- 60 hourly phrases, 48 special times and 12 names, in every shape. Each grew in about a second or less.

### Bugs

**1. Saving a line unchanged can change the design, and rearrange an older face.**

- *Input:* On the first design, add the special time "it's time" from 17:00 to 17:10, so that two lines start at 17:00. Open "it's teatime", change nothing, and press Save. For the worse case, begin with those same lines in an older design, saved with seed 11. Its top row is SHOESITSWWAY, and it spells FART.
- *Right answer:* Nothing changes, as when no two lines start together. README.md makes a face new only after a change, and says that an older clock keeps its rude word (rule 7). It may have been cut.
- *What it did:* The two lines swapped places, which made a step for Undo and threw away Redo. The older face was replaced by one whose top row is ITSHOESNGONE, and saved with seed 12. Once the tab is closed, there's no Undo for that.

**2. A kept face refuses a digit that it plainly has.**

- *Input:* On the first design, add "tea at 4️⃣" from 16:00 to 16:10, with the 4 from the emoji keyboard. Keep the face. Add "tea at 4" from 04:00 to 04:10.
- *Right answer:* It's accepted, and lights the same letters as 16:00. The face draws that digit as a plain 4, and rule 11 accepts a change whenever the letters can say it.
- *What it did:* "At 04:00 this face can't say TEA AT 4. There's no place for 4." With the plain 4 kept and the emoji added, it's refused too.

**3. After a failed save, the stencil prints on two sheets.**

- *Input:* Fill the site's storage, and choose Outlines in the Stencil tab. While "Your changes couldn't be saved on this device" is showing, print on A4.
- *Right answer:* One sheet, as README.md says.
- *What it did:* Two sheets. After Dismiss, it's one again.

### For the owner to decide

- **Should the page say when a saved design can't be read?** With its last ten characters cut off, a kept clock gave way to the first design without a word. README.md allows that. The text is put aside in the browser as `design.unread`, but the page offers no way back to it.
- **Should any change to an older rude clock rearrange it?** On the first design with seed 11, renaming the hour "one" to "One" gave a new face, though no phrase is spelled differently. README.md allows that, and only keeping the face first prevents it.
- **Should correcting a name to one that's already hidden remove it?** Correct Ivy to "Nana", and Ivy goes with no complaint. Correct it to "nana", and that's refused, so Ivy stays.
- **Should a line that's edited in two tabs become two lines?** Open "shoes on now" in both. Move its start to 08:15 in one, and then reword it in the other. The clock has both versions, and nothing says so.
- **Are ten tries enough?** In the random steps, four designs with 16 to 29 special times had a rude word on all ten faces, mostly FART. Their words were picked to be risky, such as "far" and "art". The message showed each time.
- **Should an invisible character end a word?** "Frühstück", pasted with a soft hyphen in it, lights FRÜH STÜCK.
- **Should a link that's been edited by hand be trusted?** One can put the whole of FART in one cell of a kept face. It opens, and after "Edit a copy" the workshop has no message.
- **Tabs from older versions,** which README.md lists as limits. One from before rude words were looked for showed ITSLFARTIMEI with no message. One from before faces could be kept showed other letters than the kept ones, so it would give the wrong stencil. It didn't let the face go, as README.md expects: it said that it couldn't save.
