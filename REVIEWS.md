# Reviews

## 2027-01-08, after "Too hoarse to say it twice"
**No bug found.**

### What I tried
- 1,005 whole journeys in the built program (seeds 0 to 999, -1, 99999, 100000 and both extremes), with random words, clear sounds, hoarse lines, meals and Tabs. A separate model read each landscape off the screen, and agreed with all 15,058 verdicts, 4,776 refusals and 1,453 hints, and with the grip, the berries and the endings. The slowest start took 0.15 s.
- Pastes, chords, function keys, broken UTF-8, a 200-letter word, and bad `--seed` values.
- Resizing and suspending in mid-flight, and Ctrl-C and four signals, which all put the terminal back.

### For the owner to decide
README.md or NOTES.md allows each of the first four. Fly the lines given with his mouth shut, and pass up the side trips on the way.

1. **The screen can call him too hoarse for the very word that he needs.** On seed 21, fly *ship*, *jade*, *rose*, *jade*, *drake*, *puss*, *white*, *calf*, *rank* and *calm still*. On the side trip, *calm* gets "He's too hoarse to say “calm” again.", and *still* likewise, yet they're the only words of the landmark that can win. Believe it and try *log* with its `l` clear: he loses 3 grip and the berry, and the verdict says "“calm” with its “k” clear would have won the berry." Nothing shows when the exception is in force, and the rules screen doesn't say that it frees only the winning lines. Legs do it too. On seed 55, after *ship*, *foul*, *gray*, *hound*, *jade*, *puss*, *dry*, *cream*, *brown* and *ram shrill*, *loud shrill* is refused for “shrill”, but *tent shrill* finishes the leg.
2. **That side trip gives its answer away.** Picking the `k` or `ah` of *calm* shows the cost, and those win. Picking its `m` shows the complaint. Such a side trip can come up on 8 of seeds 0 to 299.
3. **The same line can still finish legs in a row,** though the ticket has no exception. On seed 38, *rose* finishes legs 1 and 2. On seed 46, after *ship*, *rank*, *loud*, *white*, *brown* and *calm*, *still* finishes legs 7, 8 and 9. A hoarse word can finish a leg on 50 of seeds 0 to 299. On 39 of those, one such leg also has a fresh word elsewhere in the vocabulary that gets there, as *ewe* does on seed 38. This is the open question in NOTES.md.
4. **A typing mistake that spells another word costs grip.** On seed 5, after *ship*, *rook* for *brook* is a wrong turn. That's rule 9 in NOTES.md.
5. **The line has no limit, and a huge one is slow.** 800 words sent as keys took 3 s. No player would type that, and pastes are ignored.

## 2027-01-08, a second look at the same program
**No bug found.**

### What I tried
- All 100,000 seeds that a new game can draw, since it isn't proved that the search never gives up. It never did, and no two journeys are alike. A separate model found that every leg is tricky and can be flown, that just the last three take a pair, and that no word in the vocabulary flies one of those alone with his mouth shut. Every side trip needs a clear sound and can be won, and all but the first keep to a third of the ways.
- The wait after a verdict, by the real clock, and behind the rules and the question. Enter was ignored at 0.42 s, and went on at 0.58 s.
- 180 side trips' hints, each followed to the letter in a second game, with ← alone. All won, including nine that name a first or second sound.
- 200 journeys in one sitting, each with all seven berries. Nothing carried over, and memory stayed under 4 MB.
- Every word with every clear sound, in the model: no two different mumbles are spelled alike.
- The keypad's Enter, CR LF, the other code for →, five other values of `TERM`, `NO_COLOR`, `LANG=C`, windows from 1 by 1 to 500 by 200, closing the terminal, and having none.

### For the owner to decide
NOTES.md allows each of these. The first three add to its open question, and to items 1 to 3 above. Fly the lines as described there.

1. **One journey in ten makes him repeat a hoarse word.** On 10,149 of the 100,000 seeds, some leg has no fresh way, whichever way finished the leg before. A player who avoids hoarse words then loses grip, and may fall. On seed 44, fly *ship*, *gray*, *pine* and *dry*. On leg 5, *dry* with its `d` clear is refused as hoarse. Say *hot* four times, and the ending says that “dry” would have done it. A side trip does likewise on 147 seeds, as on seed 362 after *ship*, *fish*, *blond*, *lair* and *chill*.
2. **On such a leg in the Highlands, guessing is free.** A wrong pair with a hoarse word is refused at no cost, and a right one is said, so he can try them all. On seed 508, fly *ship*, *shed*, *gray*, *damp*, *kid*, *brown*, *chill*, *damp*, *rank*, *well bright* and *blond chill*. On leg 12, *lake blond*, *pool blond* and *pond chill* are each refused, and he still has 8 grip.
3. **The exception frees the very same line, even where a different one would do.** On that leg, *blond chill* then gets him home, though *pond blond* and *pool chill* are ways too. Refusing just the repeated pair there would be closer to the ticket, and wouldn't leave him stuck.
4. **Holding Enter throws the ending away.** On seed 5, say *boat* three times, type it again, and hold Enter for a second. The flight, the verdict and the ending all go by, and the next journey starts, with no way back to the ending. Rule 10 asks for no wait after a skipped flight, and an ending has none.
