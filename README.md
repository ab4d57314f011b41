# Time in Your Words

Write how your family says the time, and the page grows a compact grid of letters that lights the right phrase all day. You get a full-screen word clock, and a stencil for building a real one.

It's written in Stet, whose pages are experimental, and has only been tried in Chromium. `stet run` serves it.

## Using it

- **Phrases.** A *special time*, such as "it's nearly teatime", covers a span of the day. *Hourly* phrases, such as "a bit past [hour]", fill the rest. `[next]` is the coming hour, and in a special time `[time]` is the hourly phrase. Drag along the day to try any minute.
- **Shape & names.** Choose one of six shapes, a color, and names to hide. **Regrow** lays out the same words another way.
- **How it fits** shows which words were reused, and where they overlap.
- **Stencil** prints the face or downloads it as an SVG at its real size. There's also a CSV of which letters to light when.
- **Full screen** shows just the clock, and **Copy a link** shares it, names and all. Your design is saved in the browser.

## Its rules

1. Every minute lights exactly one phrase, read left to right and top to bottom.
2. Two words share letters only if they're never lit together. A word here is one place on the face, so ONE may lie inside GONE, and "gone one" then lights another ONE.
3. Words lit together on one row have a dark letter between them. The notch of a heart doesn't count as one.
4. Each name is on the face, across or down, in letters that are never lit.
5. The shortest special time that covers a minute speaks, or the first listed if there's a tie. It may pass midnight, and stops as its "until" minute begins. If there's none, the latest hourly phrase speaks, with the hour that it began in.

Apostrophes are dropped, and other punctuation apart from & ends a word. A phrase can have 60 characters and a name 16, and a clock can have 48 special times and 12 names. If the words don't fit in a grid 40 letters wide, the page says so in place of the clock.

## What's proved

The search only proposes a layout. `Face.of` in site/src/rules/face.stet **checks it each time a clock grows**, for all 1,440 minutes, and there's no other way to make a Face. It's proved that:

- any face that passes this check keeps rules 1 to 4 (promises.stet);
- a face that's grown was checked against the household's own phrases and names (grow.stet);
- the line that's chosen for a minute is a shortest special time that covers it, or else the latest hourly phrase (wording.stet).

## What's only tested

- That the search finds a layout that passes, and a small one. It isn't always the smallest, so Regrow may gain or lose a column.
- Breaking ties, filling in the chosen line's blanks, and turning its text into letters.
- That the screen, the stencil, the lighting plan and the figures match the face, and all the editing, saving and sharing.
- That no piece of a stencil's letter falls out. That's tested on the outlines, and none has been cut. The alphabet has A to Z, the digits, & and ten accents. Other letters, such as Ø or Ж, use the device's font, and the Stencil tab names them.

Keeping the screen awake isn't tested.

A design is saved and shared as its phrases and a seed, and its face is grown again from those. So **a change to the search rearranges clocks that people have already cut**. A test pins the first face, to catch that.

## The code

In site/src, rules/ has the plain functions, state/ has the vars, and views/ draws them. To grow a clock, ordering.stet decides which words phrases can share, packing.stet fits them on a board.stet, and grow.stet narrows the plate until they no longer fit.

The page uses Stet's look, icons, tabs, menus, dialogs, toasts, tooltips, MultiSelect and undo. It leaves out:

- data_table and sortable, since the phrases are short lists that are always in order of time;
- range_slider, since a span may pass midnight;
- panes and zoomable, since the face always scales to fit;
- shortcuts, since the only key is Escape.
