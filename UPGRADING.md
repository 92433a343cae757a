# Upgrading
A new parish needs none of this. The server upgrades the data of any earlier release as it starts (src/upgrades.stet). Make a backup first, since an earlier release refuses the data once a later one has started on it.

| Release | Commit | What it added |
|-|-|-|
| 1 | b6a5dbe | The directory. It compared an address by its first two words. |
| 2 | f64a319 | A say for those who haven't chosen. |
| 3 | 090fb6b | Tries, comparing children's names, and recognizing someone who comes back to the roll. |
| 4 | 969d31c | Comparing an address by its first house number. |
| 5 | d1173b2 | Boxes by their numbers, says over children's names alone, says for moving back, and refusing a phone number in the wrong field. |
| 6 | 1b93b44 | Slips, and requests that lapse with the last keeper. |
| 7 | 5d5a749 | Whom to call on a slip, and a new recovery code with a new password. |
| 8 | 43dae09 | Houses and boxes anywhere in an address, and recognizing someone by both email address and slip. |
| 9 | This one | Nothing that a user would notice. |

## From release 7 or before
- An address that had been retyped with its parts in another order is now held back, provided that the old household's address still begins as it did.
- Someone who had already left is known to have shared at most an address's first two words, and its first house or box. So if that was "PO Box 44, 12 Elm Street", and they type "12 Elm Street" only after the upgrade, it's printed.
- A say that the data shows was given up stays given up, even if another detail is now recognized there.
- Releases 6 and 7 didn't keep an invitation's address once a slip replaced it, or a slip's name once an invitation did. Someone who changed over then is recognized only by what they changed to.
- A password that was changed under release 6 kept its recovery code, so it has to be changed again.
- A restart of releases 5 to 7 could forget an address such as "Post Office Cottage", once its household had a box. That isn't brought back.
- **Data that releases 2 to 7 upgraded from release 1 isn't put right,** since a say that was missed now looks like one that was given up. Whoever lacks one gets it by being moved out and back, while someone else still lives there.

## From release 5 or before
- A request that was left with no keeper lapses. One that a new keeper has already been shown stays.

## From release 4 or before
- Every say that was saved covers everything, even if it came from a child's name.
- A phone number that was saved in the wrong field stays there.
- Someone who had left a post office box is taken to have shared the box that their old household has at the upgrade. Someone who left under releases 1 to 3 is otherwise recognized only by an address's first two words.
- The upgrade works out where details were taken, from the order in which each adult last shared them. It can miss a household that someone took a detail to before going back to their first one, unless they still live there.
- Someone who had already been moved back gets their says only by being moved out and back again.

## From release 2 or before
- Nothing was kept of those who were taken off the roll, and children's names that had been retyped aren't recognized.

## From release 1
- Those who still live where a retyped detail was shared get a say wherever it has gone, unless other details have been typed over it. A fresh start of their own household under release 1 counts as moving them out. A detail can't be followed through someone who was taken off the roll.
- Release 1 didn't note when a detail was retyped, and no release notes that a say was given up. So a missing say counts as given up only if its owner last chose before the detail left her home. If she has chosen again since, or the data doesn't tell, it comes back and has to be given up again.
- If she first chose after the detail was retyped, and whoever took it then moved between the two households again and again, her say can be missed.
