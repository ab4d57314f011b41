# Time in Your Words

Write how your family says the time, and the page grows a compact grid of letters that lights the right phrase all day. You get a full-screen word clock, and a stencil for building a real one.

It's written in Stet, whose pages are experimental, and has only been tried in Chromium. `stet run` serves it.

## Questions for the owner

1. **Should a browser keep more than one clock?** It keeps one. Once a link or an example has replaced it, only Undo in a tab that showed it, or a link to it, brings it back. The stencil's settings are lost on a reload.
2. **Should [hour] and [next] in a special time keep the hour that it began in,** as hourly phrases do? They follow the clock, so "tea at [next]" from 16:50 to 17:10 says FIVE, and then SIX.
3. **Should the editor refuse what the face can't say?** "½ past four" lights PAST FOUR, and Turkish "iki" lights IKI and not İKİ, as the preview shows. Hebrew and Arabic look right in the preview, but run left to right on the face, and so read backward.
4. **Should wide letters be squeezed?** One from the device's font, such as Inuktitut ᙱ, can run into its neighbors, on the screen and on the stencil.
5. **May the search be improved?** Many long phrases that shuffle a few words can take 39 columns where 23 would do, and blanks that swell into hundreds of words take over a minute to be refused.

Changing 2, 5, or how old text is spelled would move the letters of clocks that have been cut (rule 7), unless a design also said which version grew it.

## Using it

- **Phrases.** A *special time*, such as "it's nearly teatime", covers a span of the day. *Hourly* phrases, such as "a bit past [hour]", fill the rest. `[next]` is the coming hour, and in a special time `[time]` is the hourly phrase. Drag along the day to try any minute.
- **Shape & names.** Choose one of six shapes, a color, and names to hide. **Regrow** lays out the same words another way.
- **How it fits** shows which words were reused, and where they overlap.
- **Stencil** prints the face or downloads it as an SVG at its real size. There's also a CSV of which letters to light when.
- **Full screen** shows just the clock, and **Copy a link** shares it, names and all. Your design is saved in the browser.
- **Undo** goes back through every design that the tab has shown, including changes made in another tab, until it's closed or reloaded.

## Its rules

1. Every minute lights exactly one phrase, read left to right and top to bottom.
2. Two words share letters only if they're never lit together. A word here is one place on the face, so ONE may lie inside GONE, and "gone one" then lights another ONE.
3. Words lit together on one row have a dark letter between them. The notch of a heart doesn't count as one.
4. Each name is on the face, across or down, in letters that are never lit.
5. The shortest special time that covers a minute speaks, or the first listed if there's a tie. It may pass midnight, and stops as its "until" minute begins. If there's none, the latest hourly phrase speaks, with the hour that it began in.
6. Every letter is on the plate, clear of its edge, and every cell of the plate has a letter.
7. A link or a saved design always grows the same face.

Apostrophes are dropped, including ‘, ´ and the other marks that get typed for one, though an older design keeps the split that those made until its line is saved again. Any other punctuation or symbol, apart from &, ends a word. A digit from the emoji keyboard is drawn as a plain one. A phrase can have 60 characters and a name 16, and a clock can have 48 special times and 12 names. If no way is found to fit the words in a grid 40 letters wide, the page says so in place of the clock.

## What's proved

These files are in site/src/rules.

- **Every face keeps rules 1 to 4,** at every minute (promises.stet).
- **A grown face is the household's own.** It has their phrase for each of the 1,440 minutes and their names, and it has letters in just the cells of the shape that they chose (grow.stet, promises.stet).
- **All of rule 5:** which line speaks, the tie, and the hour that fills each blank. Outside the special times, the words only change as an hourly phrase begins (wording.stet).
- **The search never proposes a bad layout** (`propose` in grow.stet). Each one is still checked as the clock grows, but those checks can't fail.

The proofs stop at four things, which are only tested:

- **Finding a face at all.** A `tested claim` on `grow` says that the search doesn't give up when there's ample room: no word or name is over 16 letters, and the names and all the different first words, second words and so on would take at most 450 cells. It's tried on drawn households, including some that use up that room. Nothing is proved about how small a face is, and Regrow may change its size.
- **Turning text into letters.** The proofs take `phrase_of` at its word about capitals, accents and where a word ends. That every minute has a word, and every name a letter, is also **checked at run time**, and would be a panic.
- **Which cells a plate has.** The proofs take `has_cell` at its word. A test follows the edge of every shape at every width, and finds each cell clear of it.
- **Finishing.** The proofs are about calls that return. They don't rule out some other panic, or say how long a search takes.

## What else is only tested

- **How it looks.** test/looks.mjs reads one clock's phrase from screenshots in all five colors: in the workshop, in dark mode, full screen and with its print styles. It needs Node and Chromium.
- **The printout.** It has just the stencil, on one sheet of A4 or Letter, and the solid one has white letters on black.
- **The lighting plan.** It's read back against the face's letters for the whole day, for every example in every shape and for the drawn households.
- That the screen, the stencil and the figures match the face, and all the editing, saving and sharing.
- That no piece of a stencil's letter falls out. That's tested on the outlines, and none has been cut. The alphabet has A to Z, the digits, & and ten accents. Other letters, such as Ø or Ж, use the device's font, so nothing checks their size, and the Stencil tab names them.
- **Rule 7.** A design is saved and shared as its phrases and a seed, and its face is grown again from those. So **a change to the search rearranges clocks that people have already cut**. site/src/already_cut.tests pins an old link in each shape, with its face and lighting plan, and the cells of every plate. grow.tests pins one face whose words are listed by position. A change that only moved other households' letters would get past it.

Keeping the screen awake isn't tested.

## The code

In site/src, rules/ has the plain functions, state/ has the vars, and views/ draws them. To grow a clock, ordering.stet decides which words phrases can share, packing.stet fits them on a board.stet, and grow.stet narrows the plate until they no longer fit. If they fit no plate, it tries again with the words listed by their position in each phrase. The lemmas about those steps are in rules/proofs.

The page uses Stet's look, icons, tabs, menus, dialogs, toasts, tooltips, MultiSelect and undo. It leaves out:

- data_table and sortable, since the phrases are short lists that are always in order of time;
- range_slider, since a span may pass midnight;
- panes and zoomable, since the face always scales to fit;
- shortcuts, since the only key is Escape.
