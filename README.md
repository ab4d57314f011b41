# Time in Your Words

Write how your family says the time, and the page grows a compact grid of letters that lights the right phrase all day. You get a full-screen word clock, and a stencil for building a real one.

It's written in Stet, whose pages are experimental, and has only been tried in Chromium. `stet run` serves it.

## Using it

- **Phrases.** A *special time*, such as "it's nearly teatime", covers a span of the day. *Hourly* phrases, such as "a bit past [hour]", fill the rest. `[next]` is the coming hour, and in a special time `[time]` is the hourly phrase. A line is marked "Never shows" if no minute says it, by itself or through `[time]`. Otherwise the button beside it turns the clock to such a minute. Drag along the day to try any minute.
- **Shape & names.** Choose one of six shapes, a color, and names to hide. **Regrow** lays out the same words another way. A new face that spells a rude word by accident is passed over.
- **How it fits** shows which words were reused, and where they overlap.
- **Stencil** prints the face or downloads it as an SVG at its real size. There's also a CSV of which letters to light when. The browser remembers the width, style and mirroring, as they were last set in any tab. They're no part of the design, so links, Undo and replacing the clock leave them alone. If they can't be read, they start at 300 mm, Solid and not mirrored. If they can't be saved, the page says so, and they last while it's open.
- **Keep this face,** in the Stencil tab, fixes the plate, every letter and the places of the hidden names, so that you can go on changing what a clock says after you've cut it. Regrow, the shapes, the hidden names and the examples are then off. **Let it regrow** asks first, and grows the present phrases as if the face had never been kept. Keeping is part of the design, so it's saved and shared, and each of the two is one step for Undo.
- **Full screen** shows just the clock, and **Copy a link** shares it, names and all. The buttons on either clock fade after four seconds, and a tap then only brings them back. Your design is saved in the browser.
- **Undo** goes back through every design that the tab has shown, including changes made in another tab, until it's closed or reloaded.

## Its rules

1. Every minute lights exactly one phrase, read left to right and top to bottom.
2. Two words share letters only if they're never lit together. A word here is one place on the face, so ONE may lie inside GONE, and "gone one" then lights another ONE.
3. Words lit together on one row have a dark letter between them. The notch of a heart doesn't count as one.
4. Each name is on the face, across or down, in letters that are never lit.
5. The shortest special time that covers a minute speaks, or the first listed if there's a tie. It may pass midnight, and stops as its "until" minute begins. If there's none, the latest hourly phrase speaks, with the hour that it began in. In a special time, [hour] and [next] follow the clock, so "tea at [next]" from 16:50 to 17:10 says FIVE, and then SIX.
6. Every letter is on the plate, clear of its edge, and every cell of the plate has a letter.
7. A link or a saved design always grows the same face.
8. A sign for a number that the face would drop is refused. That's ½, ², Ⅸ, ① and the like, and also the emoji 🔟 and 💯.
9. A letter of a script that's written right to left, such as Hebrew or Arabic, is refused. So are the digits of N'Ko and Adlam, whose numbers run that way too.
10. From keeping a face until you let it go, undo the keeping or replace the clock, no letter changes or moves, whatever is done in any tab. With the same settings, its stencil is the same.
11. On a kept face, a change to the words is accepted exactly when all 1,440 minutes can then be lit under rules 1 to 5. So a line that never shows needn't fit, and a line can't be moved or removed if that uncovers a phrase that doesn't.
12. A kept face lights each phrase in the first of these ways that works for all of it. In the last two, each word takes the first place, in reading order, that can follow the word before.
    - In the same letters as when it was kept, if the clock said that phrase then.
    - With each word in a place where that same word was lit then.
    - With each word wherever it reads across, even in spare letters or inside a longer word.
13. A new face that has a rude word is passed over unseen, as if Regrow had been pressed, until one is clean. Ten faces are tried at most, and if none is clean, the first is used. If the first doesn't fit, the page says so, but a later one that doesn't fit is just passed over. Passing over never changes the phrases, names, shape or color, and it's part of its change's one step for Undo.
14. The workshop never shows a face with a rude word without saying so, in every tab, as in "This face spells FART by accident." It names the first in the list below. That stays off the full-screen clock, the printout and the downloads.
15. Saving a line that hasn't been changed changes nothing: not the order of the lines, the face, Undo or Redo. That's so even if another tab has changed or removed the line meanwhile. The one exception is an older line with an odd apostrophe, below.

Rules 8 and 9 hold wherever words are typed. The message names the first such character, ahead of any other complaint about that text. What's refused isn't saved and makes no step for Undo, and a hidden name stays if its correction is refused. An older design that has such a character opens with the same face, and that line or name stays until it's removed or rewritten. Save refuses such a line, but entering a name unchanged does nothing.

An hour or a hidden name is entered by Enter, or by leaving its field in any way within the page, even by the browser's Back. If it's refused as the field is left, the message also shows in a corner of the window for ten seconds, whatever is on the screen by then. A name is refused that way too if another tab has only just kept the face.

A refusal under rule 11 comes after any other complaint, and appears where the change was made. It saves nothing and makes no step for Undo, and one beside a line or under the hours goes away when the design next changes. It gives the first such minute from 00:00, on the 24-hour clock as in the lighting plan, with its phrase and the first word at which that can't be lit in any way. If the day lights letters that were never lit when the face was kept, the Stencil tab lists them.

A link has no clock in it, and a saved design gives way to the first one, if it has any of these. The page never makes one.

- An hourly phrase with a square bracket that isn't part of [hour] or [next].
- Two hourly phrases that start at the same minute.
- A kept face that can't say its own phrases.
- A kept face with a cell that isn't what the page would put in one, which is a single letter, digit or & with any marks, in capitals.

The rude words are ANUS, ARSE, COCK, CUNT, DICK, FART, FUCK, PISS, SHIT, SLUT, TITS, TWAT and WANK. **Other words and other languages aren't looked for.** A face has one if its letters are in neighboring cells, left to right or top to bottom, lit or dark. The notch of a heart parts two cells, and a letter with an accent is another letter. A word doesn't count anywhere on the face if it's part of a word that the clock says, or of a hidden name, as in "peacock" or Dickon. A line that never shows excuses nothing.

A face is new after Regrow, an example, "Let it regrow", or a change to the phrases, hours, shape or names of a face that isn't kept. Opening a link or a saved design, "Edit a copy", Undo, Redo and a color make no new face, so an older clock keeps its rude word (rule 7), as a kept one does (rule 10), and the workshop says so. A change that's made before a new face has grown replaces that face unseen, and passes over nothing on its account.

Apostrophes are dropped, including ‘, ´ and the other marks that get typed for one, though an older design keeps the split that those made until its line is saved again. Any other punctuation or symbol, apart from &, ends a word. A digit from the emoji keyboard is drawn as a plain one. A small i always becomes I, so for a Turkish İ, type the capital.

## Its limits

- A phrase can have 60 characters and a name 16, and a clock can have 48 special times and 12 names.
- If no way is found to fit the words in a grid 40 letters wide, the page says so in place of the clock.
- A browser keeps one clock. A link is the way to keep another.
- Wide letters from the device's font, such as Inuktitut ᙱ, aren't squeezed, and can run into their neighbors on the screen and the stencil.
- A kept face goes in its link, with the places of each phrase that it said. That makes the first design's link about 6,000 characters long, and one with 60 long hourly phrases and 48 special times about 140,000. A change to those takes under half a second. If blanks swell every minute to 200 words, it takes some 4 seconds, and the link has 1.5 million characters.
- A tab that has been open since before faces could be kept doesn't know of them, and lets one go if it saves. If a newer tab was open too, its Undo brings the face back.
- Each face that's passed over has to be grown first, so a change can take ten times as long. A contrived clock of 1,089 letters that's always rude takes 9 seconds. The page can be used meanwhile, and opening the clock again grows just the one face.
- A tab that has been open since before rude words were looked for neither passes over them nor says so. Reload it.
- A saved design that can't be read gives way to the first one without a word.
- Any real edit to a face that isn't kept makes a new face, even "one" to "One".
- A name that's corrected to another hidden one merges with it.
- A line that's edited in two tabs can become two lines.
- A soft hyphen ends a word, and letters that only look alike, such as a Cyrillic А, don't count in rude words.
- A blank needs a space beside it to be reused. Without one, it makes a different word in each hour.
- While the "couldn't be saved" notice is showing, it adds a sheet to the printout.
- Screen readers hear a refused name as added, and then as refused.
- The search stays as it is, since cut clocks (rule 7) matter more than a smaller or quicker answer for contrived phrases. Those can take 39 columns where 23 would do, or over a minute to be refused.

## What's proved

The proofs are about the rules' own code, in site/src/rules. That the page calls that code at the right moment, and draws and saves its answers, is only tested.

- **Every face keeps rules 1 to 4,** at every minute, whether it's grown or kept (promises.stet).
- **A grown face is the household's own.** It has their names, and their phrase for each of the 1,440 minutes. It has letters in just the cells of the shape that they chose (grow.stet, promises.stet).
- **All of rule 5:** which line speaks, the tie, and the hour that fills each blank. Outside the special times, the words only change as an hourly phrase begins (wording.stet).
- **The search never comes up with a layout that breaks rules 1 to 4.** Each one is still checked as the clock grows, but those checks can't fail (`propose` in grow.stet).
- **A kept face keeps its letters.** Whatever it's made to say, its letters and names stay where they were, and it has the household's phrase for each minute (`Kept.clock` in keeping.stet).
- **Rule 11.** A kept face refuses new words only if its letters can't say them, or if the saved face is damaged. A refusal leaves the design as it was, and an accepted change alters only the words. No link or saved design opens with a kept face that can't say its phrases (keeping.stet, design.stet).
- **Rule 12:** where each phrase lights on a kept face, and which minute, phrase and word a refusal is about (relighting.stet). Writing the refusal's sentence is only tested.
- **Which rude word a face has:** the first in the list that it spells by accident, and none only if there's none (manners.stet). That the code's list is the one above is only tested.
- **Which face rule 13 uses:** the first clean one of ten, or else the first. Words that fit on the first try always get a clock (passing_over.stet). Choosing that face leaves the phrases, names, shape and color alone (`Design.settled` in design.stet).
- **Saving a line as it was leaves the phrases as they are** (`with_line` in lines.stet). That the dialog gives the line back as it was, and that Undo and Redo are left alone, is only tested.
- **No link or saved design opens with two hourly phrases at one minute,** and adding, changing or removing a line never makes such a pair (`from_json` in design.stet, lines.stet). The checks of a link's brackets and cells are only tested.
- **Adding a name never costs another.** A hidden name that you leave alone stays hidden, whatever else is added or refused (`read_names` in entries.stet). That a name stays when its own correction is refused is only tested.

The proofs also stop at these five things, which are only tested:

- **Finding a face at all.** The search is tested on random households that have ample room (the `tested claim` on `grow`). That means that no word or name is over 16 letters, and that the names and all the different first words, second words and so on would take at most 450 cells. Nothing is proved about how small a face is, and Regrow may change its size.
- **Turning text into letters:** capitals, accents, where a word ends (`phrase_of`), and which marks aren't drawn (`bare`). Rules 11 and 12 are proved for these letters, and not for how they look. So a kept face takes 4 and the emoji 4️⃣ for different letters, though it draws them alike, and refuses one in place of the other. That every minute has a word, and every name a letter, is **checked each time a face is made**, and would be a panic.
- **Saving a kept face and reading it back.** The proofs don't say that it remembers where each phrase was lit, or that a good face or link is never taken for a damaged one.
- **Each shape's outline, and which cells fit inside it** (`has_cell`). So it's only tested that letters are clear of the edge (rule 6), which is done for every shape at every width.
- **Finishing.** The proofs say what an answer is, if one comes. They don't rule out some other panic, or say how long a search takes.

## What else is only tested

- **How it looks.** test/looks.mjs reads one clock's phrase from screenshots in all five colors: in the workshop, in dark mode, full screen and with its print styles. It needs Node and Chromium.
- **The printout.** It has just the stencil, on one sheet of A4 or Letter, and the solid one has white letters on black.
- **The lighting plan.** It's read back against the face's letters for the whole day, for every example in every shape and for the drawn households.
- **Rules 8 and 9.** rules/entries.tests tries each letter, mark, number, punctuation mark and symbol in Unicode 17, as a phrase and as a name, and refusals.tests tries each place where words are typed.
- **Rule 10 on the page:** that every control, Undo and a second tab leave a kept face alone, even in a tab that hasn't heard of the keeping (kept_in_tabs.tests). Also that any grown face can be kept, and the list of letters that were always dark.
- **Rules 13 and 14 on the page:** which changes pass over a face, their one step for Undo, and where the message shows (rude_words.tests). Also older designs, and a reload, a link, Undo or a second tab in the middle of passing over (rude_in_tabs.tests).
- **Which lines show.** On drawn days, a line has a minute to be seen at just if rewording it would change the clock, and it would change it at that minute (rules/lines.tests).
- **Saving, leaving and tapping:** each line, hour and name entered unchanged (idle_save.tests), each field left in each way (leaving_fields.tests), and each faded button pressed by finger, mouse and key (views/big_clock.tests). A pen counts as a finger, which isn't tested.
- **Edited links.** Drawn hourly phrases and cells open just if the page could have made them (rules/design.tests). Whatever any one character puts in a cell, alone or beside a few others, is accepted (rules/spelling.tests).
- That the screen, the stencil and the figures match the face, and all the editing, saving and sharing, including the stencil's settings.
- That no piece of a stencil's letter falls out. That's tested on the outlines, and none has been cut. The alphabet has A to Z, the digits, & and ten accents. Other letters, such as Ø or Ж, use the device's font, so nothing checks their size, and the Stencil tab names them.
- **Rule 7.** Unless its face is kept, a design is saved and shared as its phrases and a seed, and its face is grown again from those. So **a change to the search rearranges clocks that people have already cut**. site/src/already_cut.tests pins an old link in each shape, with its face and lighting plan, and the cells of every plate. grow.tests pins one face whose words are listed by position. A change that only moved other households' letters would get past it.

Keeping the screen awake isn't tested.

## The code

In site/src, rules/ has the plain functions, state/ has the vars, and views/ draws them. To grow a clock, ordering.stet decides which words phrases can share, packing.stet fits them on a board.stet, and grow.stet narrows the plate until they no longer fit. If they fit no plate, it tries again with the words listed by their position in each phrase. A kept face skips all that: keeping.stet saves it, and relighting.stet finds where each phrase lights. The lemmas about those steps are in rules/proofs.

manners.stet finds rude words, and passing_over.stet tries the seeds in turn, in the background. A change is saved at once with `is_new`, which tells any tab to grow it that way. When its face has grown, state/studio.stet saves the chosen seed in place of that mark, without a step for Undo. So a longer list of words would leave finished designs and their links as they are.

The page uses Stet's look, icons, tabs, menus, dialogs, toasts, tooltips, MultiSelect and undo. It leaves out:

- data_table and sortable, since the phrases are short lists that are always in order of time;
- range_slider, since a span may pass midnight;
- MultiSelect while a face is kept, since its chips can't be turned off;
- panes and zoomable, since the face always scales to fit;
- shortcuts, since the only key is Escape.
