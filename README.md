# Erasure Poem Brush

A page for making erasure poems: you black out most of a passage, and what's left is the poem. It
runs in the browser, with no server. It's written in Stet, whose pages are experimental, and has been
tried only in Chromium.

    stet run --watch    # serves it at http://127.0.0.1:8080 (needs Node 22.15 or later)
    stet prove          # proves the claims
    stet test           # runs the tests, some of them in Chromium
    stet test --scripts # also touches a busy page, with the scripts in test/
    stet release        # writes the site to site/dist

## Using it

- **Paste** a passage with New page, or borrow one of four samples. Pages are saved in the browser.
- **Brush** letters, words or lines as kept, erased or undecided, by mouse, finger or keyboard. A
  second tap takes a mark off. The Page button sets the width.
- **Rejoin** words that a printer broke at a line's end, such as "beauti- ful", from the Page button.
  It lists them, each with the drafts whose poems it would change, and you untick any that should
  stay as they are. It can't be undone.
- **Wish** for a phrase, and up to six ways to find it light up. Whole words come first, then the
  accents that you typed, and then short jumps. If there's no way, the page says which word it got
  stuck on.
- **Browse** the words that are left between any two of yours: whole, hidden inside longer words, or
  stitched from nearby pieces.
- **Shape** the poem by pressing a gap in it, which becomes a new line, a join or a space.
- **Draft** the passage up to twelve ways. Above the poem you can switch drafts, copy the open one,
  add a blank one, or rename or delete any. Each has its own marks, gaps and undo, and they share the
  passage, source and width. Brushing, wishes, listed words and exports use the open draft alone.
- **Compare** with another draft, under the poem. Its kept letters are outlined in violet, and each
  of its lines can be taken into the open draft, or says why it can't.
- **Export** the blackened page as PNG or SVG, and the poem as text. Press `?` for the keys.

## The rules

A *cell* is one letter, digit or sign of the passage. A *gap* is the space, new line or join between
two kept cells in the poem. A *way* is the cells that a wish or a listed word would keep.

A proof here covers every input, but not a call that panics or never ends. These are only tested, for
all the rules below:
- that the screen shows what was worked out, and that a press acts on what was pressed;
- that the cells spell the pasted passage, which of them are letters, and where its words end;
- that a save reaches the browser's storage. The proofs cover what's handed to it.

**The poem is the kept letters in their order, with nothing added.**
- Proved: apart from spaces and line breaks, the text that's copied or saved is exactly the kept
  cells, in order. The screen is given that same text, gaps and all.
- Proved: the brush covers just the letter, word or line that it's on, less a line's kept cells when
  it's erasing. Painting changes no other mark.
- Only tested: which cells a tap or a drag puts the brush on, and which gap goes between two cells.
  The gaps round kept signs are checked against a slow model.

**A touch that scrolls the page never changes a mark, however busy the page is.**

Which way a finger sets off settles what it does. Within 8 pixels of where it landed, it's a tap.
From there until it's 16 pixels away, it has to be further sideways than up or down, and then it
paints wherever it goes. Otherwise it only scrolls, even if the page has no room to. A pen does as a
finger does, and a mouse paints in any direction.
- Proved: a touch's path is taken for a tap just if it stays within 8 pixels, and for a scroll only
  if it breaks that rule. It's taken for a scroll whenever a browser would scroll with it, if the
  browser goes by its direction as it passes some distance from 8 pixels to just under 16.
- Only tested: measuring a point's distance, and whether it's more sideways. An exact diagonal isn't.
- Only tested, in Chromium's emulation of a phone, busy and not: that the browser does go by that,
  that the page is given the whole path, that a scroll changes nothing, and that taps and sideways
  drags paint. No real phone or pen has been tried.

**No visible character of a passage is left off the page without a warning first.**
- Only tested, on generated passages and on every character of Unicode: whatever is meant to show is
  either on the page or counted in New page's warning.

**Suggestions never use an erased cell or disturb a kept one.**

A way is *fair* if its cells spell its letters in reading order, and it:
- uses no erased cell, and jumps no kept cell but punctuation between its words;
- uses a kept word only whole;
- takes nothing from the rest of a word that has a kept letter, or from inside a join.

For wishes and listed words alike:
- Proved: keeping a way changes no kept or erased mark, and no gap that you chose. No word of the
  poem is split, gains a letter or runs into another, and each word of the way becomes a word of the
  poem. A way that isn't fair, or is no longer, changes nothing.
- Proved: each way that's listed for a wish is fair, and its letters match the wish's. If there's any
  such way, at least one is listed, unless the phrase is already in the poem.
- Only tested: which letters match. Each letter that Unicode can write in another way is tried in its
  composed and decomposed forms, both ways round, as are ligatures such as "ﬆ", "ĳ" and "ﬓ".
- Proved: among the ways that are listed, whole words come before pieces, and among whole words,
  fewer wrong accents come first. Counting those, and that the best way is listed at all, are only
  tested, against a slow model.
- Proved: words are listed a *stretch* at a time, from one kept cell or end of the passage to the
  next. Each letter that a new word could use is in just one stretch, and each whole word that could
  still be kept is on its stretch's list. Two that are spelled alike count as one.
- Checked on every call, by a check that's proved: each listed word is fair, and is in its stretch.
- Only tested: that a wish's letters are what was typed, the reason that's given when there's no way,
  which way is lit, that hidden and stitched words are found, that no word is listed twice, and that
  "spelled alike" ignores case and "ﬁ" but not accents.

**Taking a line never uses an erased cell or disturbs a kept one.**
- Proved: a line is taken if and only if it's fair, jumps no kept cell at all, and isn't all kept
  already. Otherwise nothing changes. The screen is told correctly whether it can be taken.
- Proved: taking it keeps just its own cells, and changes no kept or erased mark, and no gap that you
  chose and can see. No word of the poem is split, gains a letter or runs into another.
- Proved: the line comes with its own joins and spaces, and a new line on each side. But a gap that
  you chose stays, and so does a join that the poem had, which moves that new line to its far side.
  Every other gap stays as it was.
- Proved: each line that's offered runs from one new line of the compared poem to the next, and every
  kept cell of that poem is in one.
- Only tested: a line's text, the reason that's given, the outlines and the light, when comparing
  ends, and that comparing changes no mark and no export.

**Nothing that's done in one draft changes another.**
- Proved: a page has one to twelve drafts, and one of them is open. Marking the open draft, or
  opening, adding, renaming, deleting or bringing back a draft, leaves the others as they were.
- Proved: a copy has its original's marks and gaps, and a blank draft has none. A name is accepted
  just if, once trimmed, it has 1 to 40 characters and isn't another draft's. No change to the drafts
  gives two of them the same name.
- Proved: saving a draft's marks loses no other draft, on any page, nor marks that another tab has
  saved in this one. Another tab's work on a different draft doesn't make a second copy of the page.
- Proved: bringing a draft back saves its marks and gaps with its own passage, and loses no other
  draft.
- Only tested: that opening, adding, renaming or deleting a draft spares what another tab has saved,
  each draft's undo, which "Draft N" is given, which draft opens after a deletion, and the place that
  one comes back to.

**Changing the width keeps every mark on its own letter.**
- Marks belong to a letter's place in the passage, and the layout is never given them.
- Proved: setting a page's width leaves its text, and every draft's marks and gaps, alone. At any
  width, every cell has a spot of its own on the page, in reading order, and looking up that spot
  gives back that cell. The strips that are worked out for ink and highlights cover their own cells
  and no others.
- Only tested: that the pointer, and what's drawn, follow those spots and strips.

**Rejoining takes out only the breaks of words that you ticked, and only when you ask.**
- Proved: the passage loses just the breaks that were found in the ticked words, and the rest of it
  stays in its order. It's the same page, with the same source, width, drafts and open draft.
- Checked on every call, by a check that's proved: the page loses no cell but hyphens, and gains none.
- Only tested, against a slow model: finding the breaks, and the words that are listed. Page tests
  check that the ticks are heeded, and that nothing is saved until you accept.

**Rejoining keeps every mark on its own letter, in every draft.**
- Proved: each cell that's left has the mark that it had. Any gap that you chose before it is still
  recorded, unless that's a join to a hyphen that has gone, and no new one is.
- Only tested: which gaps the poem then shows. It may read differently, since a rejoined word's kept
  letters close up, sometimes over a gap that you chose (see the limits).
- Only tested: that undo, another tab and a deleted draft follow the rejoining.

**Rejoining changes no poem that its question didn't name.**
- Checked on every call, by a check that's proved: a draft that wasn't named reads as it did, gaps
  included, or else nothing is rejoined. A deleted draft follows a rejoining only if it reads as it
  did.
- Only tested, against really rejoining each word: that a word names every draft that it would change
  and no other, and that the check then passes. Page tests check that those names are shown.

**An export shows what was kept, and a saved page comes back as it was.**
- Proved: the picture has every kept letter once, at its own spot and inside its edges, and no erased
  one. It has the undecided ones only if you ask for them.
- Proved: a saved draft opens with each mark and chosen gap on its own letter, and the list of pages
  reads back as it was written. Saving a page leaves the others alone, and replaces only the version
  that you were working from. Any other version stays beside it.
- Only tested: keeping track of which version you were working from, which the proofs about saving
  pages and drafts rely on, and that the marks that are saved are those on the screen.
- Only tested: that a page from before there were drafts opens as "Draft 1", with its marks and gaps.
- Only tested: the ink, writing the picture as SVG or PNG, two tabs at once, undo, and that you're
  asked before losing unsaved marks or a passage that isn't laid out yet.
- Marks are saved by a cell's number, so a later version has to cut a passage into the same cells.
  One saved page, with ligatures, accents and emoji, is kept in a test to notice if it doesn't, and
  another test fails if Stet's Unicode tables change.

**Once there's room, no work stays unsaved past your next change, whatever other tabs have done.**
- Proved: when a tab's unsaved work is put together with what's in storage, each draft that either
  side has added or marked is there afterward, with its marks and gaps, on its own passage.
- Only tested, against a slow model: that names, widths and deletions are kept too, and that a page
  is copied only when the two sides clash.
- Only tested, with two tabs whose saves fail at random: that every change tries to save it all, and
  keeping track of what the tab last saw in storage, which the proof relies on.

## Choices and limits

- Spaces and line breaks don't count as added letters. A new sentence or clause starts a new line of
  the poem unless you change it. Letters keep their case and accents.
- The page can't tell "Mr." from a sentence's end, and doesn't guess. So "Mr. Smith" gets a new line,
  which you can press away.
- A kept "。", "！" or "？" is followed by a new line, after any more of them and any closing brackets
  or quotation marks that are kept and touch it. A straight quotation mark counts as closing if it
  pairs with an earlier one in its paragraph, or has no character straight after it.
- A kept "—", "，" or "、" that touches the next kept letter is followed by a join that you can press.
  A new line that you chose there before you kept the sign still wins. A space doesn't, since a wish
  sets one between all its words.
- A wish ignores case, and finds letters whatever their accents. Among ways of whole words, the one
  with the fewest letters whose accents differ from yours comes first, before short jumps or kept
  words count. Among ways with pieces, accents don't count. A ligature isn't an accent, but the
  stroke of "ø" or "ł" is. An accent is the same as one character or two.
- Forms that Unicode counts as the same letter (canonically equivalent ones) match, and the poem keeps
  the passage's. "か" isn't "が", and a Korean syllable matches only whole. Most mere variants of a
  letter, such as a half-width "ｶ", are found only as themselves.
- If a phrase is in the poem already, its other ways are looked for away from those words, so the
  best of them may be missed if it shares one. A wish for "où" may count a kept "ou" as already in
  the poem.
- A suggestion may use a word that you've kept, but only whole. It takes nothing from the rest of a
  word that has a kept letter, so a kept "the" never grows into "there". A hyphen ends a word, so a
  kept "well-" may become "well-known".
- Each Chinese, Japanese or full-width letter counts as a word, so a new one may touch a kept one,
  and "月 光" may become "月の光".
- A phrase can take two words from one, as "now here" from "nowhere". They may look like one word on
  the page, but the poem has a space between them.
- A ligature such as "ﬁ", "ﬆ", "æ" or "ß" is one cell, which spells all of its letters or none. So
  "ﬁre" has "fire" in it, but not "ire". An apostrophe inside a word is a letter, so "don't" needs one.
- A finger or a pen that lands within 0.3 seconds of the page's last moving only stops or scrolls it.
  That goes by when it landed, and not when a busy page heard of it. A busy page scrolls late, so
  where there's room to scroll, a touch on the paper that set off up or down counts as a move as soon
  as it's heard to lift. That's tested with the wheel, and with flicks in Chromium's emulation of a
  phone. A glide on a page that's pinched larger was only tried there by hand.
- A touch's pixels are the screen's, however the page is zoomed. A pen can't set off up or down even
  on a tablet where it doesn't scroll.
- A busy page hears several moves as one, and paints straight from the first to the last, so it may
  cut a stroke's corner. It still knows which way the stroke set off, except in an older browser or
  on a plain http site, where it has to go by that straight line.
- The line brush erases round kept letters. The other brushes paint over anything.
- An export blacks out undecided letters unless you say not to, and changes no mark. Erased letters
  aren't in the file at all.
- A passage has at most 6,000 characters, not counting spaces. A blank line starts a paragraph, and a
  single line break is a space.
- A private-use, unassigned or control character gets no cell, since the page can't know what it
  stood for. Some PDFs copy "fi" as one. New page counts those that will be left out, and quotes the
  first five places with "□" for each, unless it's refusing the passage. You may still lay it out.
  The count has any other character that would be lost too, such as a stray Arabic number sign, but
  not white space or what's meant to be invisible, such as a soft hyphen or a joiner. A private-use
  character with an accent after it keeps its cell, and gets no warning.
- A break is a letter, a hyphen, one line break and a lower-case letter. The hyphen is "-", U+2010 or
  a soft one, and the line break is LF or CR LF, with any tabs or spaces round it, no-break ones too.
- The page can't tell that "well-" and "known" should keep their hyphen, and doesn't guess. It offers
  "wellknown", which you can untick. A word is shown with the hyphenated parts that touch it, so
  "son-in-" and "law" offer "son-inlaw". Those parts stop at another word's break.
- If a save that this tab hadn't heard of has a poem that would change, Rejoin does nothing but bring
  the question up to date.
- A rejoined word is an ordinary one, so its kept letters close up in the poem unless you chose a gap
  between them. One that you chose while another word came before doesn't split it.
- A hyphen goes even if it was kept, with any gap that you chose before it. A gap that you chose
  after the hyphen stays, though a join does only if the hyphen was joined on both sides.
- Rejoining isn't a step of undo, and the steps before it can still be undone, on the rejoined page.
  Other tabs follow it, each in its own draft, and a draft that was deleted before it comes back
  rejoined, unless that would change its poem. It then becomes a page of its own, as it was. If a tab
  saves the page without having heard of a rejoining, both versions stay in My pages.
- Thai, Arabic and Hebrew aren't supported. Each run of Thai counts as one word, and the grid runs
  left to right.
- A wish has at most 120 characters.
- A new draft comes last, as "Draft N" with the lowest N that's free. A name is trimmed, has 1 to 40
  characters as a reader counts them, and differs from the page's others by more than case.
- Deleting the open draft opens the one before it, or else the first. "Bring it back" returns a draft
  to its place without opening it, under a new name if its own has been taken. If its page is full or
  gone, it becomes a page of its own.
- A page reopens at the draft that was last opened or worked on, in any tab.
- Two tabs can work on different drafts of one page. If a draft is saved after its marks were changed
  or it was deleted elsewhere, both versions of the page stay in My pages. So they do if a page is
  brought back after it was changed. A tab whose open draft is deleted elsewhere says so, and opens
  the one before it.
- A tab that couldn't save sees other tabs' work at its next change. Both versions of a page then
  stay if both sides marked one draft, renamed one or added one, or if one side deleted a draft that
  the other changed, or rejoined words while the other changed any draft. So they do if the drafts
  together would be none, more than twelve, or share a name. A page that one side deleted stays if
  the other has worked on it, and if both set its width, the later save's is kept.
- Comparing ends when you stop it, open another draft or page, or delete either draft.
- A line is taken whole, on its own cells, with its own joins and spaces and a new line on each side.
  It's refused unless it's as fair as a way, and it may not jump even punctuation.
- Two kinds of gap outrank a taken line's. One is a gap that you chose, which includes those that a
  wish or an earlier line had to set. It stays before its letter even if the line puts a quotation
  mark there. The other is a join that the poem has already. So if you've kept "sea," and take "cold
  sea", the new line comes after the comma.
- A version from before there were drafts can't read what this one saves. A tab that's still running
  it says that it can't save, and has to be reloaded.
- A browser that's killed may lose its last minute of marks.
- A saved page doesn't record how it was cut into cells. So any later change to the cutting, newer
  Unicode tables included, has to keep old pages' marks on their letters.
- Hidden and stitched words come from a list of about 1,300 English ones. Whole words and wishes
  don't depend on it.
- Undo goes back 300 steps in each draft. It starts afresh on a reload, on another page, or when
  another tab changes that draft's marks or gaps.
- A press on a join before a narrow letter may change the next gap.
- In a small window that's wider than it's tall, such as 412 by 380, the page is too narrow to use.
- In a dark high-contrast theme, the passage can hardly be read.
- A wish drops the signs inside a word or a number, and "〇" isn't a digit.
- Damaged storage opens as a first visit, without a word.
- "Bring it back" lasts ten seconds.
- Any edit to a borrowed sample clears its credit. A credit has at most 80 characters.
- A very tall page's PNG is too small to read.
- "« Quoi ? » Rien." gets its new line before the "»".
- If a flick begins off the paper while the page is busy, the touch that stops it might paint. That
  hasn't been tried.

## The code

In site/src, `rules/` has plain functions and their claims, with the longer proofs in
`rules/proofs/`. `state/` has the vars, `views/` draws them, and `export/` makes the pictures.

It uses Stet's look, icons, dialogs, menus, tabs, toasts, tooltips, shortcuts and undo. It leaves out:
- combobox, since pressing a way has to light it for a look, and not pick it. Its MultiSelect
  shows only what's picked, and a broken word has to stay in the list when it's unticked.
- tabs for the drafts, since twelve long names fit a phone only in a plain `<select>`.
- extra/zoomable, since a drag on the page has to paint, and not pan.
- extra/panes, since the page's width is set in letters, and the panels become tabs in a small window.
