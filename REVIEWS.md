# Reviews

## 2027-01-09, at 5d5a749
I read the code, and ran the built server by its calls and in Chromium. Three bugs are below.

These held up:
- A stranger's, a waiting account's and a plain clergy account's reads, and restarts after a kill.
- Two changes of password at once, old recovery codes, and a recovery while signed in.
- Two keepers editing at once, an old choices form, a move during typing, and Back after signing out.
- Printing a slip from a filtered roll, with a late, lost or repeated reply.
- Sign-in names in eight scripts, and one-page slips with the longest names and a long site address.
- A roll of 3,000 adults, which opens in under 2 s and shows all of their slips in 6 s.

I didn't try an upgrade from an earlier release, a real mail relay, or another browser.

### Bugs
**1. A hidden address reaches the booklet when it's retyped with its flat or its box in another place.**

Ann and Bo live together. Ann chooses "Clergy only" for everything, and Bo "Booklet too". Bo saves the address `12 Elm Street, Apt B-4`. A volunteer moves him to a new household, where he saves `Apt B-4, 12 Elm Street`.

- Right: the address stays with clergy, and Ann gets a say. NOTES.md says that addresses are the same if they have the same house number and first word of the street, or the same box, and that moving a housemate out doesn't let them show one more widely. README.md said that a flat, a building's name or a compass point doesn't get past the comparison.
- Seen: the booklet and the members' directory have Bo with `Apt B-4, 12 Elm Street`. Ann has no say and no notice. Retyping `12 Elm Street` as `Flat 2, 12 Elm Street` is held back, as it should be.

Each of these reached the booklet in the same way, with an Ann who hadn't joined. `\n` is a line break.

| Shared with Ann | Retyped by Bo |
|-|-|
| `PO Box 44\n12 Elm Street` | `12 Elm Street\nPO Box 44`, or `12 Elm Street` |
| `12 Elm Street\nPO Box 44` | `PO Box 44` |
| `12 Elm Street` | `Apt No. 4, 12 Elm Street`, `4B, 12 Elm Street`, `Flat 2/1, 12 Elm Street` or `4/12 Elm Street` |
| `12 Elm Street` | `Building 3, 12 Elm Street`, `Flat 2, 3 Rose Court, 12 Elm Street` or `Rose Cottage, 12, Elm Street` |
| `12 NW Main Street` | `12 Northwest Main Street` |
| `Elm Street 12, Town` | `Flat 2, Elm Street 12, Town` |

**2. Someone who had a slip and then an invitation isn't recognized by a later slip in the same name.**

Ann chooses "Clergy only", and saves `12 Elm Street`, `555-0100` and `Mia`. Bo is added to her household with no email address, and a slip is printed for him. He's then invited by email, and joins. A volunteer takes him off the roll, and adds him to a new household under the same name. He joins by slip, chooses "Booklet too", and saves the same three details.

- Right: all three stay with clergy. NOTES.md's rules that must always hold cover adding him again "with a slip in the same name if they had one before". The limit that the ticket settled is only for someone who left "without ever having a slip". README.md's Limits does mention a "change between email and a slip", so the two files disagree.
- Seen: the booklet has Bo with all three, while Ann still lives there. If he joins by slip both times, they're held back.

The reverse leaks too: he's invited by email, joins by slip instead, is taken off, and is added again with the same email address.

**3. A surname that begins with a no-break space is filed under a blank letter.** This is a small one.

On My listing, paste a surname with U+00A0 before it, as text copied from a web page can have, and save.

- Right: it's filed under its first letter, as it is after an ordinary space.
- Seen: the household comes first in the directory and the booklet, in a section with a blank heading. It's also first in a heading that it shares.

### For the owner to decide
README.md or NOTES.md names each of these gaps, or it follows from their rules. I saw each one happen, and each could hurt someone.

1. **A volunteer can undo an adult's refusal, which SPEC.md says nobody can.** They take Ann off the roll and start the household afresh. When Bo retypes the details, they reach the booklet, though she chose "Clergy only". If she has never chosen, moving her out does as well as taking her off.
2. **A volunteer can answer for anyone who hasn't joined, and can read as clergy.** Ruth invited Ann at a second address of her own, and chose "Booklet too" for her. She then marked Ann as clergy, and read other households' hidden details. She can also use a slip that she printed and correct its adult's name to her own, so that a witness sees "Ruth Ray" waiting.
3. **Whoever helps with a slip can take the account later.** The recovery code that they saw still sets a password after the witness has vouched, until the adult changes their password.
4. **Coming back another way sheds a housemate's say.** Bo joined by email, was taken off, came back by slip, and printed what Ann had hidden. So did a Bo who had never been grouped with her.
5. **A hidden number can be printed with a small change.** `555-0100 555-0199` and `555-0100 22` are taken as an own number, and `Tel 555/0100` as an address. The first is an ordinary way to give two numbers.
6. **A guess at a hidden detail can be confirmed.** Someone who was briefly placed in Ann's household saw which of two lists of names had her child's. A stranger with a former housemate's name, who joined by slip, confirmed her number.
7. **Losing a password and its recovery code freezes a say.** Ann was taken off and added again, as the page advises. Her earlier "All members" kept the home out of the booklet after she chose "Booklet too", and she had no say to give up. A fresh start freed the home's details, but not Bo's own number, which was the home phone.
8. **Some real addresses are refused or hidden.** `1234 120th Ave NE`, `Tokyo 100-0001` and `Haifa 3303112` are taken for phone numbers, and need a comma inside them. `Flat 2, 90 Oak Road` is held back as if it were `Flat 2, 12 Elm Street`.
9. **A slip names nobody to call until a witness puts their name in the booklet.** This is the open question in NOTES.md.
10. **A batch of slips can't be had again.** If it's lost before it's printed, "Print slips" skips those adults for 30 days, and each has to be printed by itself.
