# Erasure Poem Brush

This is a page for making erasure poems. You paste a passage of prose and black out most of it, and
the letters that you keep, in their own order, are the poem. As you work, the page shows which words
can still be found in what's left.

It runs in the browser and has no server, so your work is saved in that browser and nowhere else.
It's written in Stet, whose pages are experimental, and it has been tried only in Chromium.

A poet needs only the first three sections, and can look up the rest in
[Choices and limits](#choices-and-limits). A programmer should also read
[What is proved and what is only tested](#what-is-proved-and-what-is-only-tested) and
[The code](#the-code).

## Running it

You need Stet, and Node 22.15 or later. Run this in the project's folder, and then open
http://127.0.0.1:8080 in your browser.

    stet run --watch

To put the page on a site, run `stet release`, which writes it to site/dist.

## A first poem

1. Press **New page**, paste this into **Passage**, and press **Lay it out**.

       The night is long. We sat there by the cold sea, and nothing came home.

2. Click the word "night" on the page. It's kept, and appears under **Your poem**.
3. Type `cold sea` under **Wish for a phrase**. Those words light up, and Enter keeps them.
4. Press "home" under **Words still there**. The poem is now "night", and then "cold sea home".
5. In the poem, press the gap after "sea", which turns that space into a new line.
6. Press **Export**, and then **Save text**. You get the file night-cold-sea-home.txt, which has this
   in it.

       night
       cold sea
       home

**Save PNG** would give you the blackened page too. In a narrow window, the poem, the wish and the
words are in three tabs.

## What you can do

- **Start a page** by pasting a passage, or borrow one of four samples. My pages lists those that are
  saved.
- **Brush** letters, words or lines as kept, erased or undecided, by mouse, finger or keyboard. A
  second tap takes a mark off. The Page button sets the width, and `?` lists the keys.
- **Rejoin** words that a printer broke at a line's end, such as "beauti- ful", from the Page button.
  It lists them, each with the drafts whose poems it would change, and you untick any that should
  stay as they are.
- **Wish** for a phrase, and up to six ways to find it light up. If there's no way, the page says
  which word it got stuck on.
- **Browse** the words that are left between any two of yours. They may be whole, hidden inside
  longer words, or stitched from nearby pieces.
- **Shape** the poem by pressing a gap in it, which becomes a new line, a join or a space.
- **Draft** the passage up to twelve ways. Above the poem you can switch drafts, copy the open one,
  add a blank one, or rename or delete any.
- **Compare** with another draft, under the poem. Its kept letters are outlined in violet, and each
  of its lines can be taken into the open draft, or says why it can't.
- **Export** the blackened page as PNG or SVG, and the poem as text.

## Choices and limits

A *cell* is one letter, digit or sign of the passage. A *gap* is the space, new line or join between
two kept cells in the poem. A *way* is the cells that a wish or a listed word would keep.

### Starting a page

- A passage has at most 6,000 characters, not counting spaces. A blank line starts a paragraph, and a
  single line break is a space.
- A credit has at most 80 characters. Any edit to a borrowed sample clears its credit.
- A private-use, unassigned or control character gets no cell, since the page can't know what it
  stood for. Some PDFs copy "fi" as one. New page counts those that will be left out, and quotes the
  first five places with "□" for each, unless it's refusing the passage. You may still lay it out.
  The count has any other character that would be lost too, such as a stray Arabic number sign, but
  not white space or what's meant to be invisible, such as a soft hyphen or a joiner. A private-use
  character with an accent after it keeps its cell, and gets no warning.
- Thai, Arabic and Hebrew aren't supported. Each run of Thai counts as one word, and the grid runs
  left to right.

### Reading the page

- In a small window that's wider than it's tall, such as 412 by 380, the page is too narrow to use.
- In a dark high-contrast theme, the passage can hardly be read.

### Brushing

- The line brush erases round kept letters. The other brushes paint over anything.
- Which way a finger sets off settles what it does. Within 8 pixels of where it landed, it's a tap.
  From there until it's 16 pixels away, it has to be further sideways than up or down, and then it
  paints wherever it goes. Otherwise, as on an exact diagonal, it only scrolls, even if the page has
  no room to. Those pixels are the screen's, however the page is zoomed.
- A pen does as a finger does, so it can't set off up or down even on a tablet where it doesn't
  scroll. A mouse paints in any direction.
- A finger or a pen that lands within 0.3 seconds of the page's last moving only stops or scrolls it.
  That goes by when it landed, and not when a busy page heard of it. A busy page scrolls late, so
  where there's room to scroll, a touch on the paper that set off up or down counts as a move as soon
  as it's heard to lift. If a flick begins off the paper while the page is busy, the touch that stops
  it might paint. That hasn't been tried.
- A busy page hears several moves as one, and paints straight from the first to the last, so it may
  cut a stroke's corner. It still knows which way the stroke set off, except in an older browser or
  on a plain http site, where it has to go by that straight line.
- Undo goes back 300 steps in each draft. It starts afresh on a reload, on another page, or when
  another tab changes that draft's marks or gaps.

### Rejoining broken words

- A break is a letter, a hyphen, one line break and a lower-case letter. The hyphen is "-", U+2010 or
  a soft one, and the line break is LF or CR LF, with any tabs or spaces round it, no-break ones too.
- The page can't tell that "well-" and "known" should keep their hyphen, and doesn't guess. It offers
  "wellknown", which you can untick. A word is shown with the hyphenated parts that touch it, so
  "son-in-" and "law" offer "son-inlaw". Those parts stop at another word's break.
- A rejoined word is an ordinary one, so its kept letters close up in the poem unless you chose a gap
  between them. One that you chose while another word came before doesn't split it.
- A hyphen goes even if it was kept, with any gap that you chose before it. A gap that you chose
  after the hyphen stays, though a join does only if the hyphen was joined on both sides.
- Rejoining can't be undone. The steps before it still can be, on the rejoined page.
- Other tabs follow a rejoining, each in its own draft. If a save that this tab hadn't heard of has a
  poem that would change, Rejoin does nothing but bring the question up to date.

### Wishing and browsing

- A wish has at most 120 characters. It drops the signs inside a word or a number, so "3.14" is kept
  as "3 14", and "〇" isn't a digit. An apostrophe inside a word is a letter, so "don't" needs one.
- A wish ignores case, and finds letters whatever their accents. Ways of whole words come first.
  Among those, the one with the fewest letters whose accents differ from yours comes first, before
  short jumps or kept words count. Among ways with pieces, accents don't count. A ligature isn't an
  accent, but the stroke of "ø" or "ł" is.
- Forms that Unicode counts as the same letter (canonically equivalent ones) match, so an accent is
  the same as one character or two. "か" isn't "が", and a Korean syllable matches only whole. Most
  mere variants of a letter, such as a half-width "ｶ", are found only as themselves.
- A ligature such as "ﬁ", "ﬆ", "æ" or "ß" is one cell, which spells all of its letters or none. So
  "ﬁre" has "fire" in it, but not "ire".
- A suggestion may use a word that you've kept, but only whole. It takes nothing from the rest of a
  word that has a kept letter, so a kept "the" never grows into "there". A hyphen ends a word, so a
  kept "well-" may become "well-known". Each Chinese, Japanese or full-width letter counts as a word,
  so a new one may touch a kept one, and "月 光" may become "月の光".
- A phrase can take two words from one, as "now here" from "nowhere". They may look like one word on
  the page, but the poem has a space between them.
- If a phrase is in the poem already, its other ways are looked for away from those words, so the
  best of them may be missed if it shares one. A wish for "où" may count a kept "ou" as already in
  the poem.
- Hidden and stitched words come from a list of about 1,300 English ones. Whole words and wishes
  don't depend on it.

### Shaping the poem

- Letters keep the case, accents and form that they have in the passage. Spaces and line breaks don't
  count as added letters.
- A new sentence or clause starts a new line, which you can press away. The page doesn't guess where
  a sentence really ends, so "Mr. Smith" gets a new line, and "« Quoi ? » Rien." gets its new line
  before the "»".
- A kept "。", "！" or "？" is followed by a new line, after any more of them and any closing brackets
  or quotation marks that are kept and touch it. A straight quotation mark counts as closing if it
  pairs with an earlier one in its paragraph, or has no character straight after it.
- A kept "—", "，" or "、" that touches the next kept letter is followed by a join that you can press.
  A new line that you chose there before you kept the sign still wins. A space doesn't, since a wish
  sets one between all its words.
- A press on a join before a narrow letter may change the next gap.

### Keeping several drafts

- Each draft has its own marks, gaps and undo, and they share the passage, source and width.
  Brushing, wishes, listed words and exports use the open draft alone.
- A new draft comes last, as "Draft N" with the lowest N that's free. A name is trimmed, has 1 to 40
  characters as a reader counts them, and differs from the page's others by more than case.
- A page reopens at the draft that was last opened or worked on, in any tab.
- When the open draft is deleted, the one before it opens, or else the first. If it was deleted in
  another tab, the page says so.
- "Bring it back" lasts ten seconds, for a draft or a page. It returns a draft to its place without
  opening it, under a new name if its own has been taken, and with any words rejoined that have been
  since. If its page is full or gone, or the rejoining would change its poem, it becomes a page of
  its own, as it was.

### Comparing drafts

- A line is taken whole, on its own cells, with its own joins and spaces and a new line on each side.
  It's refused if it needs an erased letter or would disturb a kept one, and unlike a wish it may not
  jump even punctuation.
- Two kinds of gap outrank a taken line's. One is a gap that you chose, which includes those that a
  wish or an earlier line had to set. It stays before its letter even if the line puts a quotation
  mark there. The other is a join that the poem has already. So if you've kept "sea," and take "cold
  sea", the new line comes after the comma.
- Comparing ends when you stop it, open another draft or page, or delete either draft.

### Exporting

- An export blacks out undecided letters unless you say not to, and changes no mark. Erased letters
  aren't in the file at all.
- A very tall page's PNG is too small to read.

### Saving, and working in two tabs

- Every change is saved at once, but a browser that's killed may lose its last minute of marks.
- Damaged storage opens as a first visit, without a word.
- Two tabs can work on different drafts of one page. When two versions of a page clash, both stay in
  My pages. They clash if a tab marks a draft whose marks were changed elsewhere or that was deleted
  there, if it saves the page without having heard of a rejoining, or if a page is brought back after
  it was changed.
- A tab that couldn't save sees other tabs' work at its next change. The two sides then clash if both
  marked one draft, renamed one or added one, or if one side deleted a draft that the other changed,
  or rejoined words while the other changed any draft. So they do if the drafts together would be
  none, more than twelve, or share a name. A page that one side deleted stays if the other has worked
  on it, and if both set its width, the later save's is kept.
- A version from before there were drafts can't read what this one saves. A tab that's still running
  it says that it can't save, and has to be reloaded.

## What is proved and what is only tested

Each rule below is in bold, and is followed by how far it's checked. A proof covers every input, but
not a call that panics or never ends. A test covers only the cases that it tries.

For all of the rules, only tests check that the screen shows what was worked out, and that a press
acts on what was pressed. Only tests check that the cells spell the pasted passage, which of them are
letters, and where its words end. The proofs about saving cover what's handed to the browser's
storage, and only tests check that it gets there.

**The poem is the kept letters in their order, with nothing added.**
- Proved: apart from spaces and line breaks, the text that's copied or saved is exactly the kept
  cells, in order. The screen is given that same text, gaps and all.
- Proved: the brush covers just the letter, word or line that it's on, less a line's kept cells when
  it's erasing. Painting changes no other mark.
- Only tests check which cells a tap or a drag puts the brush on, and which gap goes between two
  cells. The gaps round kept signs are checked against a slow model.

**A touch that scrolls the page never changes a mark, however busy the page is.**
- Proved: a touch's path is taken for a tap just if it stays within 8 pixels, and for a scroll only
  if it breaks the rule under [Brushing](#brushing). It's taken for a scroll whenever a browser would
  scroll with it, if the browser goes by its direction as it passes some distance from 8 pixels to
  just under 16.
- Only tests check how far away a point is, and whether it's more sideways.
- Only tests, in Chromium's emulation of a phone, busy and not, check that the browser does go by
  that, that the page is given the whole path, that a scroll changes nothing, and that taps and
  sideways drags paint. No real phone or pen has been tried.
- Only tests check that a touch on a moving page just stops it. They use the wheel, and flicks in
  that emulation. A glide on a page that's pinched larger was only tried there by hand.

**No visible character of a passage is left off the page without a warning first.**
- Only tests, on generated passages and on every character of Unicode, check that whatever is meant
  to show is either on the page or counted in New page's warning.

**Suggestions never use an erased cell or disturb a kept one.**

A way is *fair* if its cells spell its letters in reading order, and three things hold. It uses no
erased cell, and jumps no kept cell but punctuation between its words. It uses a kept word only
whole. It takes nothing from the rest of a word that has a kept letter, or from inside a join. What
follows covers both wishes and listed words.
- Proved: keeping a way changes no kept or erased mark, and no gap that you chose. No word of the
  poem is split, gains a letter or runs into another, and each word of the way becomes a word of the
  poem. A way that isn't fair, or is no longer, changes nothing.
- Proved: each way that's listed for a wish is fair, and its letters match the wish's. If there's any
  such way, at least one is listed, unless the phrase is already in the poem.
- Only tests check which letters match. Each letter that Unicode can write in another way is tried
  in its composed and decomposed forms, both ways round, as are ligatures such as "ﬆ", "ĳ" and "ﬓ".
- Proved: among the ways that are listed, whole words come before pieces, and among whole words,
  fewer wrong accents come first. Only tests, against a slow model, check that those are counted
  rightly and that the best way is listed at all.
- Proved: words are listed a *stretch* at a time, from one kept cell or end of the passage to the
  next. Each letter that a new word could use is in just one stretch, and each whole word that could
  still be kept is on its stretch's list. Two that are spelled alike count as one.
- Checked on every call, by a check that's proved: each listed word is fair, and is in its stretch.
- Only tests check that a wish's letters are what was typed, that the right way is lit, and that the
  right reason is given when there's none. The same goes for finding hidden and stitched words, for
  listing no word twice, and for the rule that "spelled alike" ignores case and "ﬁ" but not accents.

**Taking a line never uses an erased cell or disturbs a kept one.**
- Proved: a line is taken if and only if it's fair, jumps no kept cell at all, and isn't all kept
  already. Otherwise nothing changes. The screen is told correctly whether it can be taken.
- Proved: taking it keeps just its own cells, and changes no kept or erased mark, and no gap that you
  chose and can see. No word of the poem is split, gains a letter or runs into another.
- Proved: the line comes with its own joins and spaces, and a new line on each side. But a gap that
  you chose stays, and so does a join that the poem had, which moves that new line to its far side.
  Every other gap stays as it was.
- Proved: each line that's offered runs from one new line of the compared poem to the next, and every
  kept cell of that poem is in one.
- Only tests check a line's text, the reason that's given, the outlines and the light, when comparing
  ends, and that comparing changes no mark and no export.

**Nothing that's done in one draft changes another.**
- Proved: a page has one to twelve drafts, and one of them is open. Marking the open draft, or
  opening, adding, renaming, deleting or bringing back a draft, leaves the others as they were.
- Proved: a copy has its original's marks and gaps, and a blank draft has none. A name is accepted
  just if, once trimmed, it has 1 to 40 characters and isn't another draft's. No change to the drafts
  gives two of them the same name.
- Proved: saving a draft's marks loses no other draft, on any page, nor marks that another tab has
  saved in this one. Another tab's work on a different draft doesn't make a second copy of the page.
- Proved: bringing a draft back saves its marks and gaps with its own passage, and loses no other
  draft.
- Only tests check that opening, adding, renaming or deleting a draft spares what another tab has
  saved. The same goes for each draft's undo, which "Draft N" is given, which draft opens after a
  deletion, and the place that a deleted one comes back to.

**Changing the width keeps every mark on its own letter.**
- Marks belong to a letter's place in the passage, and the layout is never given them.
- Proved: setting a page's width leaves its text, and every draft's marks and gaps, alone. At any
  width, every cell has a spot of its own on the page, in reading order, and looking up that spot
  gives back that cell. The strips that are worked out for ink and highlights cover their own cells
  and no others.
- Only tests check that the pointer, and what's drawn, follow those spots and strips.

**Rejoining takes out only the breaks of words that you ticked, and only when you ask.**
- Proved: the passage loses just the breaks that were found in the ticked words, and the rest of it
  stays in its order. It's the same page, with the same source, width, drafts and open draft.
- Checked on every call, by a check that's proved: the page loses no cell but hyphens, and gains
  none.
- Only tests, against a slow model, check which breaks are found and which words are listed. Page
  tests check that the ticks are heeded, and that nothing is saved until you accept.

**Rejoining keeps every mark on its own letter, in every draft.**
- Proved: each cell that's left has the mark that it had. Any gap that you chose before it is still
  recorded, unless that's a join to a hyphen that has gone, and no new one is.
- Only tests check which gaps the poem then shows. It may read differently, since a rejoined word's
  kept letters close up, sometimes over a gap that you chose (see
  [Rejoining](#rejoining-broken-words)).
- Only tests check that undo, another tab and a deleted draft follow the rejoining.

**Rejoining changes no poem that its question didn't name.**
- Checked on every call, by a check that's proved: a draft that wasn't named reads as it did, gaps
  included, or else nothing is rejoined. A deleted draft follows a rejoining only if it reads as it
  did.
- Only tests, which really rejoin each word, check that a word names every draft that it would change
  and no other, and that the check then passes. Page tests check that those names are shown.

**An export shows what was kept, and a saved page comes back as it was.**
- Proved: the picture has every kept letter once, at its own spot and inside its edges, and no erased
  one. It has the undecided ones only if you ask for them.
- Proved: a saved draft opens with each mark and chosen gap on its own letter, and the list of pages
  reads back as it was written. Saving a page leaves the others alone, and replaces only the version
  that you were working from. Any other version stays beside it.
- Only tests check that the page keeps track of which version you were working from, which the
  proofs about saving pages and drafts rely on, and that the marks that are saved are those on the
  screen.
- Only tests check that a page from before there were drafts opens as "Draft 1", with its marks and
  gaps.
- Only tests check the ink, the SVG and PNG files, two tabs at once, undo, and that you're asked
  before losing unsaved marks or a passage that isn't laid out yet.

**Once there's room, no work stays unsaved past your next change, whatever other tabs have done.**
- Proved: when a tab's unsaved work is put together with what's in storage, each draft that either
  side has added or marked is there afterward, with its marks and gaps, on its own passage.
- Only tests, against a slow model, check that names, widths and deletions are kept too, and that a
  page is copied only when the two sides clash.
- Only tests, with two tabs whose saves fail at random, check that every change tries to save it
  all, and that the tab keeps track of what it last saw in storage, which the proof relies on.

## The code

The program is in site/src, and starts at `app.stet`. A file's tests are beside it, in a `.tests`
file of the same name, and the page tests share `helpers.tests`.

- `rules/` has plain functions and their claims, with the longer proofs in `rules/proofs/`.
  - `passage` cuts prose into cells or refuses it, `sheet` puts marks and gaps on them, and `poem`
    reads the poem off a sheet. `layout`, `drawing`, `brush` and `touch` place and paint the cells.
  - `search` finds the ways for a `wish`, and `offers` lists words. Both use `route` to look through
    the `remains`, and `way` checks and keeps what they find. `line` does that for a compared line.
    `kept_words` says which letters are still free to use.
  - A `shelf` holds each `saved_page`, which has `drafts`, and each `draft` has its marks. `backlog`
    merges the work that a tab couldn't save with what other tabs have saved.
  - `breaks` finds broken words, `question` says what each would change, and `rejoining` mends a
    page. `shift` carries the marks over, and `work` carries the undo.
- `state/` has the vars. `desk` holds the open page, and `undoing` holds each draft's undo. Every
  change to what's saved goes through `saving.change`, and that file also hears from other tabs. The
  tests of two tabs are in `state/two_tabs/`.
- `views/` draws the vars, `export/` makes the pictures, and `samples/` has the four passages.

These commands check a change. The tests need Chromium, and take about twenty minutes in all.

    stet prove               # proves the claims
    stet test site/src/rules # runs the rules' tests, which are quick
    stet test                # runs the page tests too
    stet test --scripts      # also touches a busy page, with the scripts in test/

Marks are saved by a cell's number, and a saved page doesn't record how it was cut into cells. So any
later change to the cutting, newer Unicode tables included, has to keep old pages' marks on their
letters. One saved page, with ligatures, accents and emoji, is kept in a test to notice if it doesn't,
and another test fails if Stet's Unicode tables change. If you change or move a type that's saved, run
`stet accept`, and commit what it writes in saved/.

The page uses Stet's look, icons, dialogs, menus, tabs, toasts, tooltips, shortcuts and undo. It leaves
out four parts that might seem to fit.
- It has no combobox, since pressing a way has to light it for a look, and not pick it. The
  MultiSelect shows only what's picked, and a broken word has to stay in the list when it's unticked.
- The drafts aren't tabs, since twelve long names fit a phone only in a plain `<select>`.
- It doesn't use extra/zoomable, since a drag on the page has to paint, and not pan.
- It doesn't use extra/panes, since the page's width is set in letters, and the panels become tabs in
  a small window.
