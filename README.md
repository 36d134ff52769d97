# Turtle With His Mouth Full
A word game for the terminal. Two geese are carrying a turtle home by a stick in his mouth, and you type his directions. The stick blurs his sounds, so *boat* and *goat* both come out as “goog”, and the geese fly to whichever landmark fits best. *Ship* would get through, unless there's a sheep.

    stet build
    tmp/main              # a new journey
    tmp/main --seed 41    # the same journey every time

It needs a terminal of at least 80 by 24.

## Playing
The words for each landmark are written under it. Find one for the » marked « landmark that nothing else in view sounds like. The line shows how a word comes out before you commit to it. A journey has twelve legs, and the last three each take a pair of words.

He starts with 8 grip, and falls at 0. A clear sound costs 1, and a wrong turn costs 2.

**He's too hoarse** for the word, or both words, that finished the last leg, with or without a clear sound. Enter refuses a line that has one, for free, until he finishes the next leg. That lasts through wrong turns, side trips and camps, and eating doesn't cure it. It goes by the word, so after *ship* he can still say *sheep*.

**His voice is back** on a leg or side trip where every way has a hoarse word, so that he's never stuck. A *way* is a line of the marked landmark's own words that gets there, with his mouth shut on a leg, or with one clear sound on a side trip. Whenever he's asked for a direction there, the screen says "His voice is back here. He may repeat a word." He's too hoarse for no line there. Right or wrong, each is said, and costs what any other would. That lasts for the one landscape. After such a side trip he's hoarse for the same words as before, and whatever finishes such a leg makes him hoarse as usual, even a repeated word.

**Side trips** follow legs 2, 4, 5, 7, 8, 10 and 11. Each has a berry that no word reaches with his mouth shut, so find one word and one clear sound. He gets one try, or Tab passes it up for free. With 1 grip he's too weak to go.

**Camps** follow legs 3, 6 and 9, if he has a berry and less than 8 grip. There he can eat berries for 2 grip each, up to 8. The score is the berries that he brings home, and all seven take every bit of grip that he can spare.

| Key | What it does |
|-|-|
| Letters, Space, Backspace | Type a direction, of up to 64 characters |
| ← → | Pick one sound to say clearly, or none |
| Enter | Say it, skip the flight, or go on |
| Tab | Pass up a side trip, fly on from a camp, or start the next journey at an ending |
| e | Eat a berry, at a camp |
| ? | Show the rules |
| Esc | Quit |

When a flight ends by itself, Enter doesn't go on for half a second, so that a late skip can't throw the verdict away. There's no such wait after a skip, so holding Enter runs through a flight and its verdict. It does nothing at an ending, which stays until you press Tab or quit.

## What's proved
Each of these holds unless the program panics. They're about what the game does with a key. What the screen then shows is only tested.

The *target* is the marked landmark, and the others are *decoys*. A *verdict* is the screen that says where the geese went.

**The geese**
- Every sound comes out as its group's blur, except the one that he opens his mouth for.
- Where the geese go depends only on the mumble and the landmarks in view. So the same words, or any that are mumbled alike, give the same result over the same landscape.
- They choose the landmark that fits best, and the nearest of those that tie. The best fit needs the fewest sounds changed, added or dropped, in all, to turn each mumbled word into one of the landmark's own. Its own words always fit it perfectly.
- The target is the farthest landmark, and no decoy looks just like it. They reach it just when it fits better than every decoy.

**The keys**
- Letters, Space and Backspace edit the line as typed, and each edit shuts his mouth. The line never has more than 64 characters, and ignores a letter or space when it's full. Nothing else changes its text until it's said, or Tab passes up a side trip. Only the arrows can pick a clear sound, and it's always one on the line.
- Enter says exactly the words on the line, in order, with the sound that was picked. It's refused just when the line is empty, has an unknown word or too many words, would spend his last grip on a clear sound, or is one that he's too hoarse for. A refused line stays as it was, and costs nothing. But a typing mistake that spells another word, such as *rook* for *brook*, is said like any other.
- A clear sound and a wrong turn cost what's said above, and no other direction costs anything. He gets one leg further just when the geese reach a leg's target, and he never falls on the way to a target.
- Tab leaves a camp, or a side trip before he speaks, for the next leg with an empty line. It costs nothing, and skips no leg.
- At a camp, e or E eats one berry for 2 grip, up to 8. With no berry or with 8 grip, it changes neither. Enter does nothing there.
- No other key and no amount of waiting changes his grip, his berries, his place or the landscapes. The one exception is Tab after he's home or has fallen, which starts the next seed's journey with 8 grip, no berry and no hoarse word.
- Any plain key puts the rules away, and Enter moves on from a flight.
- Only Enter brings up an ending, and no number of Enters leaves one.
- Only Enter leaves a verdict. It does so at any time but the half second after the flight ended by itself, and no key shortens or lengthens that wait.
- Apart from Ctrl-C or a signal, the game quits just when you answer y to its question, or press Esc at an ending.
- Handling a key always finishes. Typing and saying a line can't panic, unless the geese's count overflows or they run out of stack comparing two words. That doesn't cover drawing the line or its verdict.

**Hoarse words**
- They're just the words that finished the last leg of this journey. Nothing else changes them.
- His voice is back just where every way has one. There he's too hoarse for no line, and anywhere else for every line that has one. So a refusal never shows whether the line would get there, and he's only called too hoarse where he can get there without a hoarse word.
- A line that he's too hoarse for changes nothing about the journey, so a side trip keeps its try.
- The complaint names the first hoarse word on the line. Finding that word is proved, but passing it on to the screen is only tested.

**Side trips, camps and berries**
- Side trips and camps come just when "Playing" says that they do. After one try at a side trip, he's on the next leg or has fallen.
- No word in the vocabulary wins a side trip with his mouth shut, and one of its target's own words does with one clear sound. That holds because each is checked as it's laid out (see below).
- He gains a berry just when the geese reach a side trip's target, so one at most from each, and loses one only by eating it. Only eating brings grip back, and it never passes 8.

**He's never stuck**
- On every leg, he can say a line of the target's own words that gets there with his mouth shut. It works however weak his grip is, and costs none.
- On any side trip that he's on, he can say a line that wins the berry.
- Every journey can be flown home with all seven berries, and also with no side trip at all.

These three rely on his voice coming back, so he may have to repeat a word that finished the last leg. A berry also takes the right clear sound, and it's only tested that the arrows can reach it.

**The route**
- Laying out a journey always finishes, though it may give up (see below).
- The journey that's played is the one laid out for its seed. It has twelve legs, from a boat to a lake, each with three to five landmarks and breath for one word or two. That just the last three take a pair is only tested.
- It has seven side trips of three to five landmarks. The first marks a duck, and no two mark the same kind of thing.

## What's checked as it runs
- Each leg is tricky: the target's plain name misleads, and where he has breath for two words, none of the target's works alone. The search checks this of each draft, and it's proved that a leg which passes does mislead the geese, as the fixed first leg does.
- Each side trip needs a clear sound, and can be won with one. The geese are tried on every word in the vocabulary with his mouth shut. On all but the first, it's also checked that at most a third of the ways to pick one of the target's words and one clear sound get there.
- The search panics if none of the 200 drafts for a leg or a side trip passes. It isn't proved that no seed does so.

## What's only tested
- That the search doesn't give up, and that no two legs have the same target. The tests try 43 fixed seeds for legs, 23 for side trips, and some generated ones. They check on a sample, for every target, that over a third of a leg's drafts pass, and over a quarter of a side trip's. slow/every_seed.stet flies all 100,000 seeds that a new game can draw. Run it after changing the vocabulary or the search. It takes 30 to 45 minutes on four cores:

      stet build slow/every_seed.stet -o tmp/every_seed && tmp/every_seed

- That seeds 1 to 20 keep their legs and side trips from one version to the next, and that each word said with his mouth shut keeps its result on those legs.
- That the check on a third of the ways counts them all.
- That a clear vowel tells apart words that are mumbled alike but have different vowels, such as *bull* and *pool*.
- That the arrows reach every sound in turn, the preview of a line that has an unknown word, and which reason is given for a refusal.
- That a flight ends by itself, that ? shows the rules, that Esc asks the question, and that `--seed` is read.
- That the terminal's keys and the clock reach the game, and that Ctrl-C stops it, since the proofs start at `App.press` and `App.tick`.
- The screen and its wording, including that each landmark has its own words and distance under it, that the whole line is in sight, that a picked sound's cost or refusal is shown, that a verdict's costs add up to the grip that he lost, that a flight doesn't show its berry early, what's said of a side trip that's won, lost or missed, that a hint shows words that he wasn't too hoarse for, that the notice that his voice is back shows just where it should and covers nothing, the score and its remark, and that the terminal is put back afterward.

The proofs take the tables of sounds, words and landmarks as given. The pronunciations in src/word.stet were written by hand, and haven't been checked against a dictionary.
