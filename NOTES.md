# Notes

## Open questions about the spec
None.

## Rules that must always hold
1. The geese go by the mumble alone. They don't know which words I typed, or where I want to go.
2. They fly to the visible landmark that matches the mumble best. A tie goes to the nearer landmark.
3. The same words over the same landscape give the same result. A weaker grip blurs no less.
4. Every leg's landmark has a true description that gets me there with my mouth shut, and that I'm not too hoarse to say.
5. Opening my mouth makes just one sound clear, and always costs grip.
6. I lose grip only by opening my mouth or by a wrong turn, and never by a line that's refused.
7. The words on the line are the words that I say, and within a journey only saying them, eating and Tab change my grip or my place.
8. Laying out a journey always finishes.
9. Any word in the vocabulary is said, in view or not, even if it was a typing mistake or is mumbled like a hoarse word, unless I'm too hoarse for that very word.
10. Enter can't leave a verdict in the half second after it came up by itself. At any other time, it moves on.
11. A verdict never says that I lost more grip than I did.
12. No side trip can be won with my mouth shut, and each can be won with one of its own words and one clear sound, however hoarse I am. So every journey can be flown home with all seven berries.
13. My berries are those that I won, one at most from each side trip, less those that I ate.
14. Grip comes back only by eating at a camp, and never passes 8.
15. No leg can be skipped, and I can always get home without a side trip.
16. A line is refused if it has a word that finished the last leg, unless my voice is back. It's back on just the legs and side trips where every way has such a word. A *way* is a line of the marked landmark's own words that gets there, with my mouth shut on a leg, or with one clear sound on a side trip.
17. I'm only ever too hoarse for a word that finished the last leg of this journey.
18. A line that I'm too hoarse for costs nothing, and changes neither my berries nor my place.
19. Over any one landscape, I'm too hoarse for every line that has a hoarse word, or for none. Whether that line would get there makes no difference.
20. When I'm asked for a direction, the screen says that my voice is back just when every way there has a hoarse word. It never says so anywhere else.
21. No number of Enters leaves an ending.

## Other rules that a player would notice
- The marked landmark is always the farthest, so a tie is always a wrong turn.
- The geese match each mumbled word to a landmark's closest word, counting sounds changed, added or dropped, and add up the counts. Word order doesn't matter.
- *Bull*, *bush*, *puss*, *brook* and *rook* have the vowel `uu`, or `UU` when it's clear, and *pool*, *blue* and *ewe* have `oo`. The stick blurs both to `oo`.
- Words that aren't in the vocabulary, and more words than he has breath for, are refused.
- After a wrong turn on a leg, he tries the same landscape again.
- Whenever a wrong turn leaves him with no grip, the verdict says "The swerve back costs the last of his grip."
- With 1 grip left, he refuses to open his mouth.
- Capitals are typed as small letters. Other characters, extra spaces, pasted text and letters with Ctrl or Alt don't reach the line.
- A letter or space that's typed on a full line is ignored like a digit, so it takes away a complaint, but not the choice of a clear sound.
- Ctrl-H is Backspace, since some terminals send it for that key.
- An Enter in a verdict's wait isn't kept for later, and doesn't lengthen it. ? and Esc work during the wait, and any key, Enter too, puts away the rules or the question.
- That wait runs from the end of the flight, even behind the rules or the question, or while the window is too small.
- Esc asks before it quits, except on the ending's screen.
- Picking a sound shows what it will cost, or why he won't say the line.
- The notice that his voice is back neither hides nor is hidden by a cost, a complaint, a landmark or a side trip's terms.
- Editing the line drops the choice of a clear sound.
- The first leg is always the boat and the goat, and the last ends at a lake. A new journey after an ending uses the next seed.
- The first side trip is always the dog, the hill and the duck. The other six depend on the seed alone, and have as many landmarks as their country's legs. No two of the seven mark the same kind of thing, though a leg may mark it too.
- On those six, at most a third of the ways to pick one of the marked landmark's words and one clear sound get there.
- A refused line doesn't use up a side trip's try. Passing one up empties the line, and takes away any complaint.
- A side trip's verdict offers no free word. After a wrong turn it names a word and a sound that would have worked, and so does the ending if he fell there. If the word has that sound twice, it says which.
- What a verdict or an ending says would have worked, or would have been free, is never a line that he was too hoarse for.
- When he misses a side trip for having 1 grip, the verdict before it says that he's too weak. It isn't offered later.
- He stays at a camp until Tab, even with nothing left to eat. A berry eaten with 7 grip is used up, and gives 1.
- An e that he refuses says why, until he flies on. If he has no berry and also 8 grip, it says that he has no berry.
- A Tab or an e that puts away the rules or the question does nothing else.
- During a flight, the screen shows the grip and the berries that he had before it.
- All seven berries earn their own remark at home. Otherwise it goes by grip, but 8 grip after any wrong turn, even on a side trip, gets the remark for 7. A clear sound isn't a slip.
- Everything fits 80 by 24, and a journey starts within half a second.
- While the window is too small, the game waits and ignores its keys.
- Nothing is saved.
