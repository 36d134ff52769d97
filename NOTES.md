# Notes

## Open questions about the spec
None.

## Rules that must always hold
A *way* is a line of the marked landmark's own words that gets there, with my mouth shut on a leg, or with one clear sound on a side trip. A *hoarse word* is one that finished the last leg of this journey.

1. The geese go by the mumble alone, and don't know which words I typed or where I want to go. The same words over the same landscape give the same result, whatever my grip.
2. They fly to the visible landmark that matches the mumble best. A tie goes to the nearer landmark.
3. Every leg has a way that I'm not too hoarse to say, so I can always get home without a side trip. No leg can be skipped.
4. No side trip can be won with my mouth shut, and each has a way that I'm not too hoarse to say. So every journey can be flown home with all seven berries.
5. Opening my mouth makes just one sound clear, and always costs grip.
6. I lose grip only by opening my mouth or by a wrong turn. A line that's refused, for any reason, changes nothing about the journey, so a side trip keeps its try.
7. Grip comes back only by eating at a camp, and never passes 8.
8. My berries are those that I won, one at most from each side trip, less those that I ate.
9. The words on the line are the words that I say. Any word in the vocabulary is said, in view or not, even if it was a typing mistake, unless I'm too hoarse for it.
10. Within a journey, only saying a line, eating and Tab change my grip or my place.
11. I'm too hoarse for just the lines that have a hoarse word itself, and not one that's only mumbled like it. But where every way has a hoarse word, my voice is back, and I'm too hoarse for no line. So whether a line would get there never decides whether it's refused.
12. The screen shows the notice that my voice is back just when I'm asked for a direction where it is back.
13. A verdict never says that I lost more grip than I did.
14. Enter can't leave a verdict in the half second after it came up by itself. At any other time, it moves on.
15. No number of Enters leaves an ending.
16. Laying out a journey always finishes.

## Other rules that a player would notice
A *complaint* says why he refused to say a line or to eat. A *verdict* is the screen that says where the geese went.

**The geese and the route**
- The marked landmark is always the farthest, so a tie is always a wrong turn. Nothing else in view looks just like it.
- The geese match each mumbled word to a landmark's closest word, counting sounds changed, added or dropped, and add up the counts. Word order doesn't matter.
- *Bull*, *bush*, *puss*, *brook* and *rook* have the vowel `uu`, or `UU` when it's clear, and *pool*, *blue* and *ewe* have `oo`. The stick blurs both to `oo`.
- A landscape has three to five landmarks. On a leg, the marked one's plain name misleads, and where he has breath for a pair, none of its words works alone.
- The first leg is always the boat and the goat, the last ends at a lake, and no two mark the same kind of thing.
- The first side trip is always the dog, the hill and the duck. No two of the seven mark the same kind of thing, though a leg may mark it too.
- The other six have as many landmarks as their country's legs. On each, at most a third of the choices of one of the marked landmark's words and one clear sound get there.

**The line**
- It holds 64 characters. A letter or space that's typed on a full line is ignored like a digit, so it takes away a complaint, but not the choice of a clear sound.
- Capitals are typed as small letters. Other characters, extra spaces, pasted text and letters with Ctrl or Alt don't reach the line.
- Ctrl-H is Backspace, since some terminals send it for that key.
- Picking a sound shows what it will cost, or why he won't say the line. Editing the line drops that choice.
- He refuses a line that's empty, has a word that isn't in the vocabulary, has more words than he has breath for, or would open his mouth with 1 grip left. The line stays, to be mended.

**Hoarseness**
- He's hoarse with or without a clear sound, and through wrong turns, side trips, camps and meals.
- The complaint names the first hoarse word on the line, and any other reason to refuse the line comes before it.
- His voice is back for the one landscape, where a line costs what it would anywhere. Whatever finishes such a leg makes him hoarse as usual, even a repeated word.
- The notice that his voice is back neither hides nor is hidden by a cost, a complaint, a landmark or a side trip's terms.
- What a verdict or an ending says would have worked, or would have been free, is never a line that he was too hoarse for.

**Flights and verdicts**
- During a flight, the screen shows the grip and the berries that he had before it.
- Whenever a wrong turn leaves him with no grip, the verdict says "The swerve back costs the last of his grip."
- An Enter in a verdict's wait isn't kept for later, and doesn't lengthen it. ? and Esc work during the wait.
- That wait runs from the end of the flight, even behind the rules or the question, or while the window is too small. A flight that's skipped has none.

**Side trips and camps**
- Passing up a side trip empties the line, and takes away any complaint.
- A side trip's verdict offers no free word. After a wrong turn it names a word and a sound that would have worked, and so does the ending if he fell there. If the word has that sound twice, it says which.
- With 1 grip he's too weak for a side trip, and the verdict before it says so. It isn't offered later.
- He stays at a camp until Tab, even with nothing left to eat. A capital E eats too. A berry eaten with 7 grip is used up, and gives 1.
- He won't eat with no berry or with 8 grip, and the complaint stays until he flies on. If both are so, it says that he has no berry.

**Endings and the screen**
- All seven berries earn their own remark at home. Otherwise it goes by grip, but 8 grip after any wrong turn, even on a side trip, gets the remark for 7. A clear sound isn't a slip.
- A new journey after an ending uses the next seed, and nothing carries over to it. Nothing is saved.
- Esc asks before it quits, except at an ending. A key that puts away the rules or the question does nothing else, and any key will do, apart from the y that answers the question.
- Everything fits 80 by 24, except that a very long unknown word is cut off in its complaint. A larger window has the game in its middle.
- While the window is too small, the game waits and ignores its keys.
- A journey starts within half a second.
