# Reviews

## 2027-01-09, at 5731227

**No bug found.**

### What was tried

All of it was on the built site, in Chromium, with real key, mouse and touch events.

- **Play.** 6,250 random actions on the tour, twelve deals and a ring of the day, against a separate model that reads the cards' words and finds its own par. They mixed moves, hints, restarts, reviews, the best way, Play from here and reloads, with 714 wins and about 500 presses of Back or Undo skip on a win. The cards, Skips, stars, Best, review totals and which games were kept always matched.
- **Taking back a win.** The ticket's cases, by key, click and tap, with a review first, in a stale tab, and at 360 by 640.
- **Doing it twice.** Double clicks and taps on Back, Undo skip, Next ring, Play again and Review. The second press does nothing, even where Restart, Hint or Run has come up under it.
- **Saved work.** Two tabs, full storage, a game cut short, a damaged order, damaged scores, a 21st game, and the browser's Back with a review open, from its cache too.
- **Odd input.** Nineteen odd addresses, game keys in a dialog or with Ctrl, Alt or Meta, and right and middle clicks on the shade.
- **Size.** A game of 200,000 visits opens, wins, is reviewed and is taken back, each in under 0.2 s. The slowest of 150 Fiendish deals loaded in 0.7 s.

Not tried: real phones, other browsers, sound or a screen reader.

### For the owner to decide

README.md names each of these, so they aren't counted as bugs, but each can cost a player something. L, S and H are the keys, and the lamp starts paused.

1. **One unreadable score hides them all, with no notice.** Save `{"by_code":{"tour-2":{"skips":1,"stars":3},"tour-3":{"skips":1,"stars":4}}}` under `liars-carousel.records`. tour-2 shows no Best, and the next win starts new records. The old text is copied to another key, but the page has no way to bring it back. A damaged game, by contrast, goes alone and with a notice.
2. **An older tab overwrites a newer game, with no notice.** On tour-6 press S, and open the ring in a second tab. Press S S S H in the first and L in the second, and reload the first. It has 1 skip and no hint, where it had 4 and a hint. A second window that's just left running does the same. The later change is kept, as README.md says, but that goes against its "never gives back a skip or a hint". Likewise, a hint taken in one tab doesn't stop three stars in another that was already open.
3. **With 20 games kept, playing any other ring drops the oldest, with no notice.** Keep a game of tour-12 and then 19 others, and win tour-1 by S L. Only 19 are left, and tour-12's is gone, though the player never left a 21st unfinished.
4. **With storage full, a game that was safely kept is lost at its next move.** On tour-6 press S, fill the storage, play on and reload. The ring is at its start. A win made then shows as Best, but is gone after a reload. Both do show a notice, though the first doesn't say that the older copy went too.
