# Time in Your Words

Write how your family says the time, and this page grows a compact grid of letters that lights the right phrase all day. You get a full-screen word clock, and a stencil for building a real one.

Start with [the example](#from-a-phrase-to-a-stencil) and [what's proved](#whats-proved). [The rules and limits](#the-rules-and-limits) are there to look things up in.

## From a phrase to a stencil

Run `stet run` in this folder, and open http://127.0.0.1:8080. That needs Stet, whose pages are experimental, and Node 22.15 or later. The page has only been tried in Chromium.

A first visit shows a clock with some phrases already written. A *special time*, such as "it's nearly teatime", covers a span of the day. *Hourly* phrases, such as "it's a bit past [hour]", fill the rest.

1. Beside **Special times**, press **Add**. Type `walk the dog`, from 07:00 until 07:20, and press **Save**. A new face grows, and the clock turns to 07:00. Here its lit letters are the capitals.

   ```
   oscarWALKits
   waybitimefar
   quarterstooi
   gonearlyeatv
   halfspasTHEy
   twotwelvesix
   seveninefive
   shoestenonen
   teatimeighta
   bedtimefourn
   eleventhreea
   nowDOGoclock
   ```

2. Press **Full screen** to see the clock at the real time, and Escape to come back.
3. In the **Stencil** tab, press **Download the stencil**. You get word-clock-stencil.svg at its real size, which is 300 mm square. You can also print it to fit a page.
4. Press **Download the lighting plan**. That CSV says which letters to light when, and R1L6-L9 means the first row's sixth to ninth letters.

   ```
   07:00,WALK THE DOG,R1L6-L9 R5L9-L11 R12L4-L6
   ```

5. Before you cut it, press **Keep this face**. You can still change the phrases, but the letters now stay where they are. So `walk the cat`, from 18:00 until 18:20, is refused: "At 18:00 this face can't say WALK THE CAT. There's no place for CAT."

Drag along the day to try any minute. In **Shape & names**, you choose one of six shapes, a color, and names to hide among the spare letters. **Regrow** lays out the same words another way, and **How it fits** shows which words were reused and where they overlap. Your design is saved in the browser, and **Copy a link** shares it, names and all.

## What's proved

`stet prove` proves these of the code in site/src/rules. The numbers are those of the rules below.

- **Every face reads right at every minute,** whether it's grown or kept. That's rules 1 to 4 (promises.stet).
- **A grown face is the household's own.** It has their names, their phrase for each minute, and letters in just the cells of their shape. The search never proposes a layout that breaks rules 1 to 4 (search/grow.stet).
- **The right line speaks, with the right hour,** which is all of rule 5. Outside the special times, the words only change as an hourly phrase begins (wording.stet).
- **A kept face keeps its letters and names,** and has the household's phrase for each minute. It refuses new words only if it can't say them, or is damaged. A refusal leaves the design as it was, and an accepted change alters only the words (keeping.stet, design.stet).
- **A kept face lights each phrase where rule 12 says,** and a refusal is about the right minute, phrase and word (relighting.stet).
- **The rude word that's named is the first in the code's list** that the face spells by accident, and none is named only if there's none (manners.stet).
- **A new face is the first clean one of ten,** or else the first. Words that fit on the first try always get a clock, and the choice leaves the phrases, names, shape and color alone (passing_over.stet, design.stet).
- **Saving a line that reads just as it did leaves the phrases as they are** (drafts.stet, lines.stet).
- **No design opens with two hourly phrases at one minute,** or with a kept face that can't say its phrases. Editing the lines never makes such a pair (design.stet, lines.stet).
- **Adding a name never costs another.** A hidden name that you leave alone stays, whatever else is added or refused (entries.stet).

The proofs say what an answer is, if one comes. They don't rule out a panic, or say how long a search takes.

## What's only tested

`stet test --scripts` tests the rest, and needs Chromium. The example above is one of its tests.

- **The page itself is only tested.** That covers calling the rules at the right moment, drawing and saving their answers, each refusal's wording, Undo, a second tab, and an idle Save from the dialog. test/looks.mjs reads the clock from screenshots in all five colors, and checks that the printout takes one sheet of A4 or Letter.
- **Finding a face at all** is tested on random households with ample room. That means that no word or name is over 16 letters, and that the names and all the different first words, second words and so on would take at most 450 cells. Nothing is proved about a face's size, and Regrow may change it.
- **That a link always grows the same face** (rule 7) is tested on an old link in each shape, the cells of every plate, and one face whose words are listed by position. A change that only moved other households' letters would get past that.
- **Turning text into letters,** with its capitals, accents and ends of words, is only tested. Rules 8 and 9 are tried on each letter, mark, number, punctuation mark and symbol in Unicode 17. That every minute has a word, and every name a letter, is checked each time a face is made, and would be a panic.
- **Saving a kept face and reading it back** is only tested. So it isn't proved that it remembers where each phrase was lit, or that a good link is never taken for a damaged one.
- **Which cells fit inside each shape** is only tested, so that letters are clear of the edge (rule 6). That's done for every shape at every width.
- **The lighting plan** is read back against the face for the whole day, for every example in every shape and for random households.
- **That no piece of a letter falls out** is tested on the outlines. No stencil has been cut.
- **Some smaller things** are only tested too: which lines never show, the list of rude words, the checks of a link's brackets and cells, and that a name stays when its own correction is refused.

Keeping the screen awake isn't tested, and nor is a pen.

## The rules and limits

### The face and its phrases

1. Every minute lights exactly one phrase, read left to right and top to bottom.
2. Two words share letters only if they're never lit together. A word here is one place on the face, so ONE may lie inside GONE, and "gone one" then lights another ONE.
3. Words lit together on one row have a dark letter between them. The notch of a heart doesn't count as one.
4. Each name is on the face, across or down, in letters that are never lit.
5. The shortest special time that covers a minute speaks, or the first listed if there's a tie. It may pass midnight, and stops as its "until" minute begins. If there's none, the latest hourly phrase speaks, with the hour that it began in. [next] is the coming hour. In a special time, [time] is the hourly phrase, and [hour] and [next] follow the clock, so "tea at [next]" from 16:50 to 17:10 says FIVE, and then SIX.
6. Every letter is on the plate, clear of its edge, and every cell of the plate has a letter.

A line is marked "Never shows" if no minute says it, by itself or through [time]. Otherwise the button beside it turns the clock to such a minute. The buttons on a full-screen or shared clock fade after four seconds, and a tap by finger or pen then only brings them back.

- A phrase can have 60 characters and a name 16, and a clock can have 48 special times and 12 names.
- If no way is found to fit the words in a grid 40 letters wide, the page says so in place of the clock.
- A blank needs a space beside it to be reused. Without one, it makes a different word in each hour.

### Links and saved designs

7. A link or a saved design always grows the same face.

A link has no clock in it, and a saved design gives way to the first one without a word, if it can't be read or has any of these. The page never makes one.

- It has an hourly phrase with a square bracket that isn't part of [hour] or [next].
- It has two hourly phrases that start at the same minute.
- Its kept face can't say its own phrases.
- Its kept face has a cell that isn't what the page would put in one, which is a single letter, digit or & with any marks, in capitals.

These are the limits.

- An edited link can still have a stray bracket in a special time or an hour's name, or two special times with the same times. A cell may have any number of accents.
- A browser keeps one clock. A link is the way to keep another.
- The search stays as it is, since cut clocks matter more than a smaller or quicker answer for contrived phrases. Those can take 39 columns where 23 would do, or over a minute to be refused.

### Typing words

8. A sign for a number that the face would drop is refused. That's ½, ², Ⅸ, ① and the like, and also the emoji 🔟 and 💯.
9. A letter of a script that's written right to left, such as Hebrew or Arabic, is refused. So are the digits of N'Ko and Adlam, whose numbers run that way too.

Both hold wherever words are typed. The message names the first such character, ahead of anything else that's wrong with the text. An older design that has one opens with the same face, and that line or name stays until it's removed or rewritten. Save refuses such a line, but entering a name unchanged does nothing.

Apostrophes are dropped, including ‘, ´ and the other marks that get typed for one, though an older design keeps the split that those made until its line is saved again. Any other punctuation or symbol, apart from &, ends a word, and so does a soft hyphen. A digit from the emoji keyboard is drawn as a plain one. A small i always becomes I, so for a Turkish İ, type the capital.

An hour or a hidden name is entered by Enter, or by leaving its field in any way within the page, even by the browser's Back. A name that's corrected to another hidden one merges with it.

### Refusals

What's refused isn't saved and makes no step for Undo, and a hidden name stays if its correction is refused.

The message appears where the change was made. It goes when an hour is next entered, when the names are next changed, or when anything is typed in the dialog, according to where it is. On a kept face, one beside a line or under the hours only shows while the design is the one that it was tried on.

If an hour or a name is refused as its field is left, the message also shows in a corner of the window for ten seconds, whatever is on the screen by then. A name is refused that way too if another tab has only just kept the face.

- Several refused names that are pasted at once get one message.
- Screen readers hear a refused name as added, and then as refused.

### Kept faces

10. From keeping a face until you let it go, undo the keeping or replace the clock, no letter changes or moves, whatever is done in any tab. With the same settings, its stencil is the same.
11. On a kept face, a change to the words is accepted exactly when all 1,440 minutes can then be lit under rules 1 to 5. So a line that never shows needn't fit, and a line can't be moved or removed if that uncovers a phrase that doesn't.
12. A kept face lights each phrase in the first of these ways that works for all of it. In the last two, each word takes the first place, in reading order, that can follow the word before.
    - It uses the same letters as when it was kept, if the clock said that phrase then.
    - It puts each word in a place where that same word was lit then.
    - It puts each word wherever it reads across, even in spare letters or inside a longer word.

Keeping fixes the plate and the places of the hidden names too, and turns off Regrow, the shapes, the names and the examples. **Let it regrow** asks first, and grows the present phrases as if the face had never been kept. Keeping is saved and shared with the design, and each of the two is one step for Undo.

A refusal under rule 11 comes after any other. It gives the first minute from 00:00 that can't be lit, on the 24-hour clock, with its phrase and the first word at which that can't be lit in any way. If the day lights letters that were never lit when the face was kept, the Stencil tab lists them.

- A kept face takes 4 and the emoji 4️⃣ for different letters, though it draws them alike, and refuses one in place of the other.
- A kept face goes in its link, with the places of each phrase that it said. That makes the first design's link about 6,000 characters long, and one with 60 long hourly phrases and 48 special times about 140,000. A change to those takes under half a second. If blanks swell every minute to 200 words, it takes some 4 seconds, and the link has 1.5 million characters.
- A tab that has been open since before faces could be kept shows other letters than the kept ones, and can't save. Reload it.

### Rude words

13. A new face that has a rude word is passed over unseen, as if Regrow had been pressed, until one is clean. Ten faces are tried at most, and if none is clean, the first is used. If the first doesn't fit, the page says so, but a later one that doesn't fit is just passed over. Passing over never changes the phrases, names, shape or color, and it's part of its change's one step for Undo.
14. The workshop never shows a face with a rude word without saying so, in every tab, as in "This face spells FART by accident." It names the first in the list below. That stays off the full-screen clock, the printout and the downloads.

The rude words are ANUS, ARSE, COCK, CUNT, DICK, FART, FUCK, PISS, SHIT, SLUT, TITS, TWAT and WANK. A face has one if its letters are in neighboring cells, left to right or top to bottom, lit or dark. The notch of a heart parts two cells, and a letter with an accent is another letter. A word doesn't count anywhere on the face if it's part of a word that the clock says, or of a hidden name, as in "peacock" or Dickon. A line that never shows excuses nothing.

A face is new after Regrow, an example, "Let it regrow", or any real change to the phrases, hours, shape or names of a face that isn't kept, even "one" to "One". Opening a link or a saved design, "Edit a copy", Undo, Redo and a color make no new face, so an older clock keeps its rude word, as a kept one does. A change that's made before a new face has grown replaces that face unseen, and passes over nothing on its account.

- **Other words and other languages aren't looked for,** and letters that only look alike, such as a Cyrillic А, don't count.
- Each face that's passed over has to be grown first, so a change can take ten times as long. A contrived clock of 1,089 letters that's always rude takes 9 seconds. The page can be used meanwhile, and opening the clock again grows just the one face.
- A tab that has been open since before rude words were looked for neither passes over them nor says so. Reload it.

### Undo and other tabs

15. Saving a line that hasn't been changed changes nothing: not the order of the lines, the face, Undo or Redo. That's so even if another tab has changed or removed the line meanwhile. The one exception is an older line whose apostrophe gets mended.

Undo goes back through every design that the tab has shown, including changes made in another tab, until it's closed or reloaded.

- A line that's edited in two tabs can become two lines.

### The stencil

The browser remembers the stencil's width, style and mirroring, as they were last set in any tab. They're no part of the design, so links, Undo and replacing the clock leave them alone. If they can't be read, they start at 300 mm, Solid and not mirrored. If they can't be saved, the page says so, and they last while it's open. The printout has just the stencil, and the solid one has white letters on black.

- The stencil's alphabet has A to Z, the digits, & and ten accents. Other letters, such as Ø or Ж, use the device's font, and the Stencil tab names them. They aren't squeezed, so a wide one, such as Inuktitut ᙱ, can run into its neighbors on the screen and the stencil.
- While the "couldn't be saved" notice is showing, it adds a sheet to the printout.

## The code

In site/src, rules/ has the plain functions, state/ has the vars and commands, and views/ draws them. Lemmas are in the folders called proofs/.

**A change in rules/search/ can rearrange clocks that people have already cut,** since a face that isn't kept is saved only as its phrases and a seed. The top of grow.stet lists the other files that can. In that folder, ordering.stet decides which words the phrases share, packing.stet fits them on a board, and grow.stet narrows the plate until they no longer fit. If they fit no plate, it tries again with the words listed by their position in each phrase. A kept face skips the search: keeping.stet saves it, and relighting.stet finds where each phrase lights.

A change is saved at once with `is_new`, which tells any tab to pass over rude faces as it grows the design. state/studio.stet then saves the chosen seed in place of that mark. So a longer list of rude words would leave finished designs and their links as they are.

The page uses Stet's look, icons, tabs, menus, dialogs, toasts, tooltips, MultiSelect and undo. It leaves out:

- data_table and sortable, since the phrases are short lists that are always in order of time;
- range_slider, since a span may pass midnight;
- MultiSelect while a face is kept, since its chips can't be turned off;
- panes and zoomable, since the face always scales to fit;
- shortcuts, since the only key is Escape.
