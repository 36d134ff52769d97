# Turtle With His Mouth Full
A word game for the terminal. Two geese are carrying a turtle home by a stick in his mouth, and you type his directions. The stick blurs his sounds, so *boat* and *goat* both come out as “goog”, and the geese fly to whichever landmark fits best. *Ship* would get through, unless there's a sheep.

    stet build
    tmp/main              # a new journey
    tmp/main --seed 41    # the same journey every time

It needs a terminal of at least 80 by 24.

## Playing
The words for each landmark are written under it. Find one for the » marked « landmark that nothing else in view sounds like. The line shows how a word comes out before you commit to it. A journey has twelve legs, and the last three each take a pair of words.

He starts with 8 grip, and falls at 0. A clear sound costs 1, and a wrong turn costs 2.

| Key | What it does |
|-|-|
| Letters, Space, Backspace | Type a direction |
| ← → | Pick one sound to say clearly, or none |
| Enter | Say it, skip the flight, or go on |
| ? | Show the rules |
| Esc | Quit |

## What's proved
These hold for calls that return.
- Every sound comes out as its group's blur, except the one that he opens his mouth for.
- Where the geese go depends only on the mumble and the landmarks in view. So the same words, or any that are mumbled alike, give the same result over the same landscape.
- They choose the landmark with the lowest mismatch, and the nearest of those that tie. A word has no mismatch just when each of its sounds could be the one that was heard. The size of any other mismatch is only tested, against a textbook edit distance.
- Every leg has a description, made of words that are true of its target, that gets there with his mouth shut. It's accepted however weak his grip is, and costs none.
- A clear sound and a wrong turn cost what's said above, and no other direction costs anything. A refused direction changes nothing, and he never falls on the way to the right landmark.

## What's only tested
- That laying out a journey finishes, and that its legs are tricky: the target's plain name misleads, and no single word works where he has breath for two.
- Typing, the keys, the screen and its wording, and that the terminal is put back afterward.

The pronunciations in src/word.stet were written by hand, and haven't been checked against a dictionary.
