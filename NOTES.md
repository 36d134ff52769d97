# Notes

## Open questions about the spec
- **Does "without the turtle letting go" allow a clear sound?** Taken the stricter way: every required landmark can be reached with his mouth shut, at no cost in grip.
- **Does a weaker grip blur less?** No. If it did, the same words over the same landscape could give two results.
- **What if two landmarks match equally well?** The geese take the nearer one.

## Rules that must always hold
1. The geese go by the mumble alone. They don't know which words I typed, or where I want to go.
2. They fly to the visible landmark that matches the mumble best.
3. The same words over the same landscape give the same result.
4. Every landmark that I have to reach has a true description that gets me there with my mouth shut.
5. Opening my mouth makes just one sound clear, and always costs grip.
6. I lose grip only by opening my mouth or by a wrong turn, and never by a typing mistake.
