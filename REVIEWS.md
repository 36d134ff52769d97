# Reviews

## 2027-01-08, after "Too hoarse to say it twice"
**No bug found.**

### What I tried
- 1,005 whole journeys in the built program (seeds 0 to 999, -1, 99999, 100000 and both extremes), with random words, clear sounds, hoarse lines, meals and Tabs. A separate model read each landscape off the screen, and agreed with all 15,058 verdicts, 4,776 refusals and 1,453 hints, and with the grip, the berries and the endings. The slowest start took 0.15 s.
- Pastes, chords, function keys, broken UTF-8, a 200-letter word, and bad `--seed` values.
- Resizing and suspending in mid-flight, and Ctrl-C and four signals, which all put the terminal back.

### For the owner to decide
README.md or NOTES.md allows each of the first four. Fly the lines given with his mouth shut, and pass up the side trips on the way.

1. **The screen can call him too hoarse for the very word that he needs.** On seed 21, fly *ship*, *jade*, *rose*, *jade*, *drake*, *puss*, *white*, *calf*, *rank* and *calm still*. On the side trip, *calm* gets "He's too hoarse to say “calm” again.", and *still* likewise, yet they're the only words of the landmark that can win. Believe it and try *log* with its `l` clear: he loses 3 grip and the berry, and the verdict says "“calm” with its “k” clear would have won the berry." Nothing shows when the exception is in force, and the rules screen doesn't say that it frees only the winning lines. Legs do it too. On seed 55, after *ship*, *foul*, *gray*, *hound*, *jade*, *puss*, *dry*, *cream*, *brown* and *ram shrill*, *loud shrill* is refused for “shrill”, but *tent shrill* finishes the leg.
2. **That side trip gives its answer away.** Picking the `k` or `ah` of *calm* shows the cost, and those win. Picking its `m` shows the complaint. Such a side trip can come up on 8 of seeds 0 to 299.
3. **The same line can still finish legs in a row,** though the ticket has no exception. On seed 38, *rose* finishes legs 1 and 2. On seed 46, after *ship*, *rank*, *loud*, *white*, *brown* and *calm*, *still* finishes legs 7, 8 and 9. A hoarse word can finish a leg on 50 of seeds 0 to 299. On 39 of those, one such leg also has a fresh word elsewhere in the vocabulary that gets there, as *ewe* does on seed 38. This is the open question in NOTES.md.
4. **A typing mistake that spells another word costs grip.** On seed 5, after *ship*, *rook* for *brook* is a wrong turn. That's rule 9 in NOTES.md.
5. **The line has no limit, and a huge one is slow.** 800 words sent as keys took 3 s. No player would type that, and pastes are ignored.
