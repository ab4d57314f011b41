# Reviews

## 2027-01-08, at 793b2ec

Three small bugs. None lights a wrong phrase, and each was seen in the built page, in Chromium.

### What was tried

- About 850 random steps in two tabs at once, often without waiting for the face: lines, names, shapes, colors, Regrow, Undo, Redo, keeping, letting go and reloads. A model written from README.md checked the lighting plan at all 1,440 minutes, the rude-word message, and 77 changes to kept faces. All agreed, and so did the two tabs.
- Replacing a kept clock from a link and getting it back, a link and a saved design cut short, full storage, Back to a page that had missed a change, tabs running two older versions, and double clicks on Save and Remove.
- Summer time, another time zone and a clock that's set back, all while the page was open.
- Accents, several alphabets, emoji, markup and invisible characters in phrases, and repeated names pasted at once.
- 60 hourly phrases, 48 special times and 12 names, in every shape. Each grew in about a second or less.

### Bugs

**1. Saving a line unchanged can change the design, and rearrange an older face.**

- *Input:* On the first design, add the special time "it's time" from 17:00 to 17:10, so that two lines start at 17:00. Open "it's teatime", change nothing, and press Save. For the worse case, begin with those same lines in an older design, saved with seed 11. Its top row is SHOESITSWWAY, and it spells FART.
- *Right answer:* Nothing changes, as when no two lines start together. README.md makes a face new only after a change, and says that an older clock keeps its rude word (rule 7). It may have been cut.
- *What it did:* The two lines swapped places, which made a step for Undo and threw away Redo. The older face was replaced by one whose top row is ITSHOESNGONE, and saved with seed 12. Once the tab is closed, there's no Undo for that.

**2. A kept face refuses a digit that it plainly has.**

- *Input:* On the first design, add "tea at 4️⃣" from 16:00 to 16:10, with the 4 from the emoji keyboard. Keep the face. Add "tea at 4" from 04:00 to 04:10.
- *Right answer:* It's accepted, and lights the same letters as 16:00. The face draws that digit as a plain 4, and rule 11 accepts a change whenever the letters can say it.
- *What it did:* "At 04:00 this face can't say TEA AT 4. There's no place for 4." With the plain 4 kept and the emoji added, it's refused too.

**3. After a failed save, the stencil prints on two sheets.**

- *Input:* Fill the site's storage, and choose Outlines in the Stencil tab. While "Your changes couldn't be saved on this device" is showing, print on A4.
- *Right answer:* One sheet, as README.md says.
- *What it did:* Two sheets. After Dismiss, it's one again.

### For the owner to decide

- **Should the page say when a saved design can't be read?** With its last ten characters cut off, a kept clock gave way to the first design without a word. README.md allows that. The text is put aside in the browser as `design.unread`, but the page offers no way back to it.
- **Should any change to an older rude clock rearrange it?** On the first design with seed 11, renaming the hour "one" to "One" gave a new face, though no phrase is spelled differently. README.md allows that, and only keeping the face first prevents it.
- **Should correcting a name to one that's already hidden remove it?** Correct Ivy to "Nana", and Ivy goes with no complaint. Correct it to "nana", and that's refused, so Ivy stays.
- **Should a line that's edited in two tabs become two lines?** Open "shoes on now" in both. Move its start to 08:15 in one, and then reword it in the other. The clock has both versions, and nothing says so.
- **Are ten tries enough?** In the random steps, four designs with 16 to 29 special times had a rude word on all ten faces, mostly FART. Their words were picked to be risky, such as "far" and "art". The message showed each time.
- **Should an invisible character end a word?** "Frühstück", pasted with a soft hyphen in it, lights FRÜH STÜCK.
- **Should a link that's been edited by hand be trusted?** One can put the whole of FART in one cell of a kept face. It opens, and after "Edit a copy" the workshop has no message.
- **Tabs from older versions,** which README.md lists as limits. One from before rude words were looked for showed ITSLFARTIMEI with no message. One from before faces could be kept showed other letters than the kept ones, so it would give the wrong stencil. It didn't let the face go, as README.md expects: it said that it couldn't save.

## 2027-01-08, at 3512126

A second look, where the review above didn't go. Two more small bugs, each seen in the built page, in Chromium. Neither lights a wrong phrase. The three above weren't tried again, and no code has changed since.

### What was tried

- Rule 7 across versions. 72 random links, in all six shapes, gave the same face and lighting plan at 76375d8, at 3ea791c and now. The figures in "How it fits" agreed with each one's plan. 36 were then kept and reloaded, and their stencils and plans stayed the same.
- Real key presses, clicks and taps: the time fields, renaming all twelve hours while faces grew, an input method, Escape, and leaving a half-corrected name in ten different ways.
- A phone held both ways, a short window, forced colors, and five other browser locales.
- A worker that won't load, going offline, storage that's blocked, Back with a dialog open, and one link opened over another.
- The downloaded SVG, opened by itself, and printing with a toast or a tooltip showing. The screen's wake lock is taken, given back, and taken again after a reload.
- 48 everyday special times, with [time] before or after them, in three shapes. Each grew, or was refused, in under 3 seconds.

### Bugs

**1. Hourly phrases that show all day are marked "Never shows".**

- *Input:* On the first design, add the special times "[time] in the morning" from 00:00 to 12:00, and "[time] in the afternoon" from 12:00 to 00:00.
- *Right answer:* No hourly phrase is marked, since [time] says each of them. 09:15 lights ITS QUARTER PAST NINE IN THE MORNING. README.md also says that a line that never shows needn't fit a kept face (rule 11), and these have to.
- *What it did:* All eight hourly phrases were marked "Never shows", and their "Show on the clock" buttons were off. That invites removing them, which changes the clock: without "it's quarter past [hour]", 09:15 lit ITS A BIT PAST NINE IN THE MORNING. With the face kept, rewording that marked line to "zzz" was refused with "At 01:12 this face can't say ZZZ IN THE MORNING."

**2. A refused hour or name is dropped with no message, if the next click leaves the panel.**

- *Input:* Keep the first face. In Phrases, type "noon" for hour 12, and without pressing Enter, click the Stencil tab or Full screen. Or, on a face that isn't kept, type the hidden name "Great Grandma Josephine", and click Stencil.
- *Right answer:* The person is told, as they are after Enter: "At 11:42 this face can't say ITS QUARTER TO NOON. There's no place for NOON." README.md says that a refusal appears where the change was made. A good name, such as Bob, is saved by that same click, so the person has reason to think that this one was too.
- *What it did:* No message was left, either there or on going back. The hour was still "twelve", and the name wasn't hidden, so the stencil and the lighting plan on offer lacked the change. "Ⅻ" for an hour (rule 8) went the same way.

### For the owner to decide

- **Should a tap press a button that has faded out?** After four seconds the full-screen clock's buttons can't be seen, but they still work. On a tablet, one tap near the top right corner left the clock for the workshop. On a shared clock, it pressed "Make your own", and showed the first design.
- **Should a letter that only looks the same count in a rude word?** In the ticket's case 7, paste "fish away, rest time" with a zero-width non-joiner (U+200C) after the f, or with a Cyrillic а to begin "away". The first column still reads FART, and there's no message.
- **Should the page say that a blank needs a space to be reused?** Japanese is written without spaces. Twelve hourly phrases such as "[hour]時5分です", with the hours as digits, took a square 30 letters wide. With a space after 時, they took 10. With a phrase for every minute, they didn't fit, and the advice was to shorten them.
- **Should a refused name be announced as added?** For "Great Grandma Josephine", the text for screen readers says "Added: Great Grandma Josephine", as well as the refusal.
