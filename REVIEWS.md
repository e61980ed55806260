# Reviews

## 2027-01-09, at 5731227

**No bug found.**

### What was tried

All of it was on the built site, in Chromium, with real key, mouse and touch events.

- **Play.** 6,250 random actions on the tour, twelve deals and a ring of the day, against a separate model that reads the cards' words and finds its own par. They mixed moves, hints, restarts, reviews, the best way, Play from here and reloads, with 714 wins and about 500 presses of Back or Undo skip on a win. The cards, Skips, stars, Best, review totals and which games were kept always matched.
- **Taking back a win.** The ticket's cases, by key, click and tap, with a review first, in a stale tab, and at 360 by 640.
- **Doing it twice.** Double clicks and taps on Back, Undo skip, Next ring, Play again and Review. The second press does nothing, even where Restart, Hint or Run has come up under it.
- **Saved work.** Two tabs, full storage, a game cut short, a damaged order, damaged scores, a 21st game, and the browser's Back with a review open, from its cache too.
- **Odd input.** Nineteen odd addresses, game keys in a dialog or with Ctrl, Alt or Meta, and right and middle clicks on the shade.
- **Size.** A game of 200,000 visits opens, wins, is reviewed and is taken back, each in under 0.2 s. The slowest of 150 Fiendish deals loaded in 0.7 s.

Not tried: real phones, other browsers, sound or a screen reader.

### For the owner to decide

README.md names each of these, so they aren't counted as bugs, but each can cost a player something. L, S and H are the keys, and the lamp starts paused.

1. **One unreadable score hides them all, with no notice.** Save `{"by_code":{"tour-2":{"skips":1,"stars":3},"tour-3":{"skips":1,"stars":4}}}` under `liars-carousel.records`. tour-2 shows no Best, and the next win starts new records. The old text is copied to another key, but the page has no way to bring it back. A damaged game, by contrast, goes alone and with a notice.
2. **An older tab overwrites a newer game, with no notice.** On tour-6 press S, and open the ring in a second tab. Press S S S H in the first and L in the second, and reload the first. It has 1 skip and no hint, where it had 4 and a hint. A second window that's just left running does the same. The later change is kept, as README.md says, but that goes against its "never gives back a skip or a hint". Likewise, a hint taken in one tab doesn't stop three stars in another that was already open.
3. **With 20 games kept, playing any other ring drops the oldest, with no notice.** Keep a game of tour-12 and then 19 others, and win tour-1 by S L. Only 19 are left, and tour-12's is gone, though the player never left a 21st unfinished.
4. **With storage full, a game that was safely kept is lost at its next move.** On tour-6 press S, fill the storage, play on and reload. The ring is at its start. A win made then shows as Best, but is gone after a reload. Both do show a notice, though the first doesn't say that the older copy went too.

## 2027-01-09, a second look, at 592ee25

**No bug found.** This review went where the one above didn't. Its four questions are still open.

### What was tried

All of it was on the built site, in Chromium.

- **The running lamp.** 200 visits in real time, with the shade held and let go at random by Space, Enter, the mouse and a finger. The cards and Skips always matched a separate model.
- **The dealer.** The ring of the day for every day of 2027 to 2031, and 2,000 deals across the four levels. A separate solver that reads the cards' words found the same par, and just one ending, each time. The slowest took 1 s.
- **An upgrade.** Games, a hint, a guess and a score saved by the build at 170cc9d, from before reviews, all open in today's.
- **Saved work.** Storage that's blocked altogether, closing the browser just after a win, killing it, and winning in a page that was frozen or cached while another page won. No win overwrote another's record.
- **Addresses and dates.** The site in a subfolder, Share's link from there, the browser's Back with Rings open, and the ring of the day at UTC+14, +5:45 and −11.
- **Keys and the focus.** Enter held on Light and on Review, the shade held through a win, a dialog and a review, game keys after tabbing out of a dialog, capital letters, and a review's keys from inside its list of slips.
- **Second presses.** What comes up under the pointer after seven presses that change the panel, at eight screen sizes, and second taps from 0.1 to 0.9 s apart.
- **Notes.** Counting the tones that the page starts: a visit and a win play theirs, and going back, hints, reviews and the best way play none.
- **A long sitting.** 40,000 visits of a sped-up lamp, with the music on. The page stayed near 11 MB, and the game came back after a reload.
- **Display settings.** High contrast, larger text, and screens down to 240 by 427.

Not tried: real phones, other browsers, listening to the sound, or a screen reader.

### For the owner to decide

These go on from the four above. Each was seen, but an owner could fairly accept it. The lamp starts paused.

5. **With larger text, a win's buttons are cut off on a phone again.** Set the browser's font size to 20 px from 16, and win tour-6 at 360 by 640 by S L L L L S L L S L S L L S L. Play again, Review and Share are wholly below the screen until you scroll. At 24 px the ring scrolls off the top, and Next ring and Share run 43 px off the right edge, where no scrolling reaches. README.md says that the fit is tested only in one font.
6. **A slow second tap on Review can cut a game short, with no way back.** At 844 by 390, on tour-6, press S L L L L S L L S L S L L S, and tap "Review (counts as a hint)" twice, 0.6 s apart. Play from here has come up in the same place, so a game that was one visit from a win goes back to its first slip, with 1 skip. A second tap within half a second is ignored.
7. **A browser that's killed loses its last few seconds, with no notice.** Take skips and a hint on tour-6, win tour-1, and kill the browser 2 s later. tour-6 is at its start, and tour-1 has no Best. Nothing was lost when it was killed after 10 s, or closed at once in the usual way. README.md names full storage and damage as ways to lose a game or a score, but not this.
8. **The letter keys do nothing on a Russian or Greek keyboard.** With the S key sending "ы" or "σ", it doesn't skip, and nor does L light. The buttons are unaffected.
9. **On a touch screen, "Paused, so press Run" can't be obeyed while it shows.** Hold the shade with one finger, and tap Run with another. The lamp stays paused. Run works once the first finger lifts.
