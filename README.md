# Turtle With His Mouth Full
This is a word game for the terminal. Two geese are carrying a turtle home by a stick in his mouth, and you type his directions. The stick blurs his sounds, and the geese fly to whichever landmark best fits what they hear. So you have to find words that survive being mumbled.

## Build and run
You need Stet, and a terminal of at least 80 by 24.

    stet build
    tmp/main

Each run lays out a new journey. With `--seed` and a number, you get the same journey every time.

## A first turn
Run `tmp/main --seed 5`, and press any key to put the rules away. The geese have to reach the » marked « landmark, and each landmark's words are written under it. Type `boat`, and the game shows how it will come out.

```text
"""""""" » boat « """"""""""""""""""" goat """""""""""""""""""" tent """""""""""
         ship punt                  kid buck                    camp
         red rose                  white cream               green jade
         wet damp                  calm still                cold chill
          3 miles                    1 mile                    2 miles
── Send the geese to the wet red boat, in 1 word ───────────────────────────────
   He means    boat
   Its sounds  b oh t
   Geese hear  g oo g   “goog”
```

Press Enter to say it, and watch the geese fly. Unluckily, *goat* comes out just the same.

```text
   He meant “boat”, and out came “goog”.
   The geese took it for “goat”, and flew to the calm white goat.
   It fit as well, and was nearer. The swerve back costs 2 grip.
```

Press Enter to try again. This time type `ship`, which sounds like nothing else in view, and press Enter.

```text
   He meant “ship”, and out came “shig”.
   The geese took it for “ship”, and flew to the wet red boat.
```

## How to play
A journey has twelve legs, and the last three each take a pair of words. He starts with 8 grip, and falls at 0. A wrong turn costs 2 grip, and he tries that leg again. For 1 grip, he can open his mouth and say one sound clearly.

He's too hoarse to repeat a word that finished the last leg. Where the marked landmark's words leave him no other way there, his voice comes back, and the screen says so.

A side trip follows legs 2, 4, 5, 7, 8, 10 and 11, unless he's down to 1 grip. It has a berry that takes one word and one clear sound to reach. He gets one try, or can pass it up for free.

The geese camp after legs 3, 6 and 9, if he has a berry and less than 8 grip. Each berry that he eats there gives back 2 grip, up to 8. Your score is the berries that he brings home.

| Key | What it does |
|-|-|
| Letters, Space, Backspace | Type a direction |
| ← → | Pick one sound to say clearly, or none |
| Enter | Say it, skip the flight, or go on |
| Tab | Pass up a side trip, leave a camp, or start the next journey at an ending |
| e | Eat a berry at a camp |
| ? | Show the rules |
| Esc | Quit |

NOTES.md has the finer points.

## What's proved
`stet prove` shows that these hold for every seed and every key, unless the program panics.

- The geese go by the mumble alone. They choose the landmark that fits it best, and the nearest of any that tie.
- Enter says exactly the words on the line, with the sound that you picked. A line that he refuses costs nothing.
- His grip and his berries change only as "How to play" says, and side trips and camps come just when it says. No leg can be skipped.
- He's too hoarse for just the lines that repeat a word that finished the last leg, except where his voice is back. So a refusal never shows whether a line would get there.
- He's never stuck. On every leg he can say a line that gets there with his mouth shut, and on every side trip one that wins the berry. Every journey can be flown home with all seven berries, or with no side trip at all.
- Enter can't dismiss the result of a flight in the half second after that flight ends by itself, and no number of Enters leaves an ending.
- Handling a key always finishes, and so does laying out a journey.

Two more rules are checked each time that a journey is laid out. On every leg the marked landmark's plain name misleads the geese, and no side trip can be won with his mouth shut. The program panics if its search finds no such landscape.

## What's only tested
`stet test --scripts` runs the tests. They cover what the proofs don't.

- Everything on the screen is only tested, including its wording, its hints, the score and the example above.
- It's only tested that the terminal's keys and the clock reach the game, that the arrows reach every sound, that a flight ends by itself, and that the terminal is put back afterward.
- It's only tested that a seed keeps its journey from one version to the next, and that just the last three legs take a pair.
- It isn't proved that the search succeeds for every seed. The tests try a few dozen, and slow/every_seed.stet flies all 100,000 that a new game can draw.

The proofs take the tables of sounds, words and landmarks as given. The pronunciations were written by hand, and haven't been checked against a dictionary.
