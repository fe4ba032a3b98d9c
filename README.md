# Erasure Poem Brush

A page for making erasure poems: you black out most of a passage, and what's left is the poem. It
runs in the browser, with no server. It's written in Stet, whose pages are experimental, and has been
tried only in Chromium.

    stet run --watch    # serves it at http://127.0.0.1:8080 (needs Node 22.15 or later)
    stet prove          # proves the claims
    stet test           # runs the tests, some of them in Chromium
    stet release        # writes the site to site/dist

## Using it

- **Paste** a passage with New page, or borrow one of four samples. Pages are saved in the browser.
- **Brush** letters, words or lines as kept, erased or undecided, by mouse, finger or keyboard. A
  second tap takes a mark off. The Page button sets the width.
- **Wish** for a phrase, and up to six ways to find it light up. Whole words come first, and then
  short jumps. If there's no way, the page says which word it got stuck on.
- **Browse** the words that are left between any two of yours: whole, hidden inside longer words, or
  stitched from nearby pieces.
- **Shape** the poem by pressing a gap in it, which becomes a new line, a join or a space.
- **Export** the blackened page as PNG or SVG, and the poem as text. Press `?` for the keys.

## The rules

**The poem is the kept letters in their order, with nothing added.**
- Proved: apart from spaces and line breaks, the text that's copied or saved is exactly the kept
  cells, in order. Painting changes just the cells that it's given.
- Tested: that the cells spell the pasted passage, which cells a stroke covers, where the spaces and
  line breaks go, and that the poem on the screen says the same as that text.

**Suggestions never use an erased cell or disturb a kept one.**
- Checked on every call, by a check that's proved: each suggested way and each listed word spells
  its letters in reading order, uses no erased cell and jumps over no kept letter.
- Proved: keeping one changes no kept or erased mark, and no gap that you chose before a kept
  letter. One that no longer fits changes nothing.
- Tested on generated pages: the poem's words stay whole, and the phrase reads as it was typed. The
  search finds a way whenever there is one, and its best is as good as a slow model's.

**Changing the width keeps every mark on its own letter.**
- Marks belong to a letter's place in the passage, and the layout is never given them.
- Proved: at any width, every cell has a spot of its own on the page, in reading order, and looking
  up that spot gives back that cell.
- Tested: that the ink, the highlights and the pointer follow those spots.

It's also proved that putting a page on the list of saved pages leaves the others as they were.
Storage itself, two tabs at once, undo and the exported pictures are only tested.

## Choices and limits

- Spaces and line breaks don't count as added letters. A new sentence or clause starts a new line of
  the poem unless you change it. Letters keep their case and accents, and a search ignores both.
- A suggestion may use a word that you've kept, but only whole. It takes nothing from the rest of a
  word that has a kept letter, so a kept "the" never grows into "there".
- The line brush erases round kept letters. The other brushes paint over anything.
- An export blacks out undecided letters unless you say not to, and changes no mark. Erased letters
  aren't in the file at all.
- A passage has at most 6,000 characters, not counting spaces. A blank line starts a paragraph, and a
  single line break is a space. The grid runs left to right, so it doesn't suit Arabic or Hebrew.
- Hidden and stitched words come from a list of about 1,300 English ones. Whole words and wishes
  don't depend on it.
- Undo goes back 300 steps. It starts afresh on a reload, on another page, or when another tab
  changes this one.

## The code

In site/src, `rules/` has plain functions and all the claims, `state/` has the vars, `views/` draws
them, and `export/` makes the pictures.

It uses Stet's look, icons, dialogs, menus, tabs, toasts, tooltips, shortcuts and undo. It leaves out:
- combobox, since pressing a way has to light it for a look, and not pick it.
- extra/zoomable, since a drag on the page has to paint, and not pan.
- extra/panes, since the page's width is set in letters, and the panels become tabs in a small window.
