# Reviews

## 2027-01-09, of ca31780

I built the page and drove it in Chromium, with its real storage. I tried about 1,200 random steps in
two tabs, over brushing, wishes, listed words, gaps, undo, widths, drafts, taking lines, rejoining
and reloads. No step added a letter to the poem, moved a mark, changed another draft, or let a
suggestion overrule a mark. I also tried full and damaged storage, a killed browser, a double click
on Delete, a drag that ends off the page, a phone's width, odd text in the exports, and passages of
6,000 characters in six shapes, none of which stalled. Through the search alone, I wished for every
letter up to U+1FFFF in its other case and its other Unicode form.

### Bugs

**1. A tab whose save has failed can never save again, once another tab has saved anything.**

- Input: with the browser's storage full, open the page "one two three" in tab A and keep "one". It
  says "Your changes couldn't be saved on this device." In tab B, delete an old page to make room,
  and close B. In A, delete another old page, and keep "two".
- Right answer: now that there's room, "one two" is saved. It is if tab B is left out. README.md says
  that pages are saved, and that even if two tabs change the same draft, both versions stay. Here B
  didn't touch A's page.
- What it did: every later save in A failed, even with megabytes free, and A's My pages still listed
  the page that B had deleted. After Dismiss, more marks and a new draft brought no new notice. On a
  reload the browser asked before leaving, and then the page had "Nothing kept yet" and the page that
  A had deleted was back. So she's warned, but making room doesn't let her keep her work.
- I saw the saves fail both with storage padded by hand, and with it filled by 76 long pages, most of
  them with twelve drafts.

**2. A wish says that a word can't be spelled, though it's standing on the page.** It happens when the
passage writes a letter in another form than the keyboard does, as copied text may. The two look the
same. {3099} stands for U+3099, and so on.

| Passage | Wish | What it said |
|-|-|-|
| "風か{3099}ふく" | "風がふく", with {304C} | “風” is there, but “が” can’t follow it in what’s left. |
| "바다 하늘", decomposed (NFD) | "바다" | “바다” can’t be spelled from what’s left. |
| "{091C}{093C}रा" | "{095B}रा", or the other way round | “ज़रा” can’t be spelled from what’s left. |
| "the la{FB06} {FB06}ar", or with {FB05} | "last" | “last” can’t be spelled from what’s left. |

- Right answer: a way of whole words for each. README.md says that an accent is the same as one
  character or two, and that a ligature spells its letters. That works for "café" and "ﬁre", and
  each of the first two rows works if the passage has the keyboard's form.
- The list of whole words does offer "が", "바다" and "laﬆ" on those pages. No Korean syllable that I
  tried, and no voiced kana, is found in its decomposed form.

### For the owner to decide

I saw each of these. README.md gives the first four as limits.

- **Rejoining can change a finished poem for good, and its question speaks only of hyphens.** In
  "the sea-⏎son ends", keep "the" and "son", press the gap to a new line, and then keep "sea". The
  poem is "the sea / son". Rejoin from another draft, and it's "the season", with no gap left to
  press. Likewise "man kind" from "man-⏎kind" becomes "mankind". Should the list say which ticks would
  change a poem?
- **"son-in-⏎law" is listed as "inlaw",** so she doesn't see that the page will read "son-inlaw".
- **A taken line can strand its quotation mark.** In `he said “go now” there`, with the poem "he / go"
  and its new line chosen, taking `“go now` gives `he / “ / go now`.
- **With "ou" kept in "ou bien", a wish for "où" says "That’s already in your poem."** It isn't.
- **If what's saved is damaged, every page vanishes without a word.** I cut 20 characters off the end
  of the saved text. The page opened as on a first visit, and My pages was empty. The text was kept
  under "shelf.unread" at the next save, but nothing tells her so. I know of no way for a poet to
  cause this.

A killed browser lost the four marks of its last eight seconds. The owner has already accepted that.
