# Reviews

## 2027-01-09, of ca31780

I built the page and drove it in Chromium, with its real storage. I tried about 1,200 random steps in
two tabs, over brushing, wishes, listed words, gaps, undo, widths, drafts, taking lines, rejoining
and reloads. No step added a letter to the poem, moved a mark, changed another draft, or let a
suggestion overrule a mark. I also tried full and damaged storage, a killed browser, a double click
on Delete, a drag that ends off the page, a phone's width, odd text in the exports, and passages of
6,000 characters in six shapes, none of which stalled. Through the search alone, I wished for every
letter up to U+1FFFF in its other case and its other Unicode form.

### Bugs

**1. A tab whose save has failed can never save again, once another tab has saved anything.**

- Input: with the browser's storage full, open the page "one two three" in tab A and keep "one". It
  says "Your changes couldn't be saved on this device." In tab B, delete an old page to make room,
  and close B. In A, delete another old page, and keep "two".
- Right answer: now that there's room, "one two" is saved. It is if tab B is left out. README.md says
  that pages are saved, and that even if two tabs change the same draft, both versions stay. Here B
  didn't touch A's page.
- What it did: every later save in A failed, even with megabytes free, and A's My pages still listed
  the page that B had deleted. After Dismiss, more marks and a new draft brought no new notice. On a
  reload the browser asked before leaving, and then the page had "Nothing kept yet" and the page that
  A had deleted was back. So she's warned, but making room doesn't let her keep her work.
- I saw the saves fail both with storage padded by hand, and with it filled by 76 long pages, most of
  them with twelve drafts.

**2. A wish says that a word can't be spelled, though it's standing on the page.** It happens when the
passage writes a letter in another form than the keyboard does, as copied text may. The two look the
same. {3099} stands for U+3099, and so on.

| Passage | Wish | What it said |
|-|-|-|
| "風か{3099}ふく" | "風がふく", with {304C} | “風” is there, but “が” can’t follow it in what’s left. |
| "바다 하늘", decomposed (NFD) | "바다" | “바다” can’t be spelled from what’s left. |
| "{091C}{093C}रा" | "{095B}रा", or the other way round | “ज़रा” can’t be spelled from what’s left. |
| "the la{FB06} {FB06}ar", or with {FB05} | "last" | “last” can’t be spelled from what’s left. |

- Right answer: a way of whole words for each. README.md says that an accent is the same as one
  character or two, and that a ligature spells its letters. That works for "café" and "ﬁre", and
  each of the first two rows works if the passage has the keyboard's form.
- The list of whole words does offer "が", "바다" and "laﬆ" on those pages. No Korean syllable that I
  tried, and no voiced kana, is found in its decomposed form.

### For the owner to decide

I saw each of these. README.md gives the first four as limits.

- **Rejoining can change a finished poem for good, and its question speaks only of hyphens.** In
  "the sea-⏎son ends", keep "the" and "son", press the gap to a new line, and then keep "sea". The
  poem is "the sea / son". Rejoin from another draft, and it's "the season", with no gap left to
  press. Likewise "man kind" from "man-⏎kind" becomes "mankind". Should the list say which ticks would
  change a poem?
- **"son-in-⏎law" is listed as "inlaw",** so she doesn't see that the page will read "son-inlaw".
- **A taken line can strand its quotation mark.** In `he said “go now” there`, with the poem "he / go"
  and its new line chosen, taking `“go now` gives `he / “ / go now`.
- **With "ou" kept in "ou bien", a wish for "où" says "That’s already in your poem."** It isn't.
- **If what's saved is damaged, every page vanishes without a word.** I cut 20 characters off the end
  of the saved text. The page opened as on a first visit, and My pages was empty. The text was kept
  under "shelf.unread" at the next save, but nothing tells her so. I know of no way for a poet to
  cause this.

A killed browser lost the four marks of its last eight seconds. The owner has already accepted that.

## 2027-01-09, a second look, of 4680e8f

The code is as it was for the review above, so I didn't try its bugs again, and mine are numbered on
from them. I drove the release build in Chromium, and looked where that review hadn't: fingers, small
and sideways windows, high contrast, where a press in the poem lands, sentences in other languages,
and long credits in the PNG. Touch, window sizes and high contrast were Chromium's emulation, and not
real devices. This machine has no font for Hindi or Tamil, so I couldn't judge how they're drawn.

These held: blocked storage, coming Back to a page that another tab had changed, deleting seven pages
and bringing them all back, Undo's key under four dialogs, keys pressed while composing Japanese, and
a finger's tap, drag and pinch. With 151 long pages saved, and 5,900 chosen gaps in the open one, no
step that I timed took two seconds.

### Bugs

**3. On a phone, touching the page to stop it scrolling paints whatever is under the finger.**

- Input: at 390 by 800, lay out "one two three four five six seven eight nine ten " 150 times over,
  and choose Erase and Line. Flick the page upward. While it's still gliding, 0.4 seconds later, touch
  it to stop it.
- Right answer: it stops, and no mark changes. That touch is part of scrolling, and she can't aim at
  moving text. The browser doesn't count it as a click.
- What it did: it erased a line of 26 letters and saved that, five times out of five. With the brush
  that the page starts with, it added stray words, such as "ten", to the poem. Undo takes it back, if
  she notices before a reload. A flick that's left to stop by itself marks nothing.

**4. In Chinese and Japanese, a new sentence doesn't start a new line if its full stop is kept, and
she can't make it.**

- Input: lay out "月が出た。海が光る。", and keep it all with the line brush.
- Right answer: "月が出た。 / 海が光る。". README.md says that a new sentence starts a new line unless you
  change it. "The moon rose. The sea shone." does, and so does this passage if "。" isn't kept.
- What it did: the poem is one line, on the screen and in the saved text, and has no gap to press.
  "月亮出来了。海在发光！你看。" is one line too.

**5. In a small window that's wider than it's tall, the page shrinks to nothing, and Keep is off the
screen.**

- Input: open the page at 412 by 380, as in half of a phone's split screen. Or use 427 by 240 or 320
  by 256, which are a 1280-pixel window zoomed to 300% and 400%.
- Right answer: a page that can be read and brushed, as it can at 412 by 420.
- What it did: the panels took nearly all the width. The page of letters was 45, 60 and 0 pixels wide.
  At most 10 pixels of the Keep button were on the screen, and scrolling doesn't reach the rest.

**6. Pressing a join that comes before a narrow letter changes the next gap.**

- Input: lay out "flailed away", wish for "lie away", and keep it. In the poem, press the middle of
  the join between "l" and "i", by mouse or finger.
- Right answer: "l ie away", since README.md says that the gap that's pressed is the one that changes.
- What it did: "li e away". Likewise with the "l", "i" and "f" of "the slain wolf" kept, pressing the
  join in "li f" gives "li / f". I saw it before a lone "i", "l" and "t", in the Liberation Serif that
  the poem falls back to here. A mouse reaches the join if it presses a little to its left.

**7. In a dark high-contrast theme, the passage can hardly be read.**

- Input: open a page with forced colors on and a dark scheme, as Windows' contrast themes set them.
- Right answer: letters that are at least as easy to read as without it. The rest of the app is.
- What it did: the paper turned black, but undecided letters stayed dark brown, at a contrast of about
  2 to 1. The ink over erased words is nearly black on black.

### For the owner to decide

I saw each of these.

- **One press deletes a page, and she has ten seconds to bring it back.** There's no question first,
  and the button is right beside the one that opens the page. README.md doesn't give the time.
- **Any edit to a borrowed sample takes its credit away.** Borrow Walden and delete its last full stop,
  and the Source field empties without a word. The page is then laid out uncredited.
- **A wish drops the signs inside a word or a number.** With each standing on the page, "well-known"
  is kept as "well known", "1,000" as "1 000", and "3.14" as "3 14". "二〇二四年" is kept as
  "二 二四年", since "〇" doesn't count as a digit. All are offered as "whole words".
- **A line can't be broken after a dash that touches both its words.** With "the sea—the sky" all
  kept, there's no gap beside the dash to press.
- **Some new lines start where no sentence does.** "Ask Mr. Smith now" gives "Ask Mr. / Smith now",
  and "« Quoi ? » Rien." gives "« Quoi ? / » Rien.". She can press those gaps.
- **A very tall page's PNG is too small to read, with no warning.** With 1,200 paragraphs of one word,
  it was 178 by 16,000 pixels, so each letter is about 3 pixels wide.
