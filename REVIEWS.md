# Reviews

## 2027-01-09, at 5d5a749
I read the code, and ran the built server by its calls and in Chromium. Three bugs are below.

These held up:
- A stranger's, a waiting account's and a plain clergy account's reads, and restarts after a kill.
- Two changes of password at once, old recovery codes, and a recovery while signed in.
- Two keepers editing at once, an old choices form, a move during typing, and Back after signing out.
- Printing a slip from a filtered roll, with a late, lost or repeated reply.
- Sign-in names in eight scripts, and one-page slips with the longest names and a long site address.
- A roll of 3,000 adults, which opens in under 2 s and shows all of their slips in 6 s.

I didn't try an upgrade from an earlier release, a real mail relay, or another browser.

### Bugs
**1. A hidden address reaches the booklet when it's retyped with its flat or its box in another place.**

Ann and Bo live together. Ann chooses "Clergy only" for everything, and Bo "Booklet too". Bo saves the address `12 Elm Street, Apt B-4`. A volunteer moves him to a new household, where he saves `Apt B-4, 12 Elm Street`.

- Right: the address stays with clergy, and Ann gets a say. NOTES.md says that addresses are the same if they have the same house number and first word of the street, or the same box, and that moving a housemate out doesn't let them show one more widely. README.md said that a flat, a building's name or a compass point doesn't get past the comparison.
- Seen: the booklet and the members' directory have Bo with `Apt B-4, 12 Elm Street`. Ann has no say and no notice. Retyping `12 Elm Street` as `Flat 2, 12 Elm Street` is held back, as it should be.

Each of these reached the booklet in the same way, with an Ann who hadn't joined. `\n` is a line break.

| Shared with Ann | Retyped by Bo |
|-|-|
| `PO Box 44\n12 Elm Street` | `12 Elm Street\nPO Box 44`, or `12 Elm Street` |
| `12 Elm Street\nPO Box 44` | `PO Box 44` |
| `12 Elm Street` | `Apt No. 4, 12 Elm Street`, `4B, 12 Elm Street`, `Flat 2/1, 12 Elm Street` or `4/12 Elm Street` |
| `12 Elm Street` | `Building 3, 12 Elm Street`, `Flat 2, 3 Rose Court, 12 Elm Street` or `Rose Cottage, 12, Elm Street` |
| `12 NW Main Street` | `12 Northwest Main Street` |
| `Elm Street 12, Town` | `Flat 2, Elm Street 12, Town` |

**2. Someone who had a slip and then an invitation isn't recognized by a later slip in the same name.**

Ann chooses "Clergy only", and saves `12 Elm Street`, `555-0100` and `Mia`. Bo is added to her household with no email address, and a slip is printed for him. He's then invited by email, and joins. A volunteer takes him off the roll, and adds him to a new household under the same name. He joins by slip, chooses "Booklet too", and saves the same three details.

- Right: all three stay with clergy. NOTES.md's rules that must always hold cover adding him again "with a slip in the same name if they had one before". The limit that the ticket settled is only for someone who left "without ever having a slip". README.md's Limits does mention a "change between email and a slip", so the two files disagree.
- Seen: the booklet has Bo with all three, while Ann still lives there. If he joins by slip both times, they're held back.

The reverse leaks too: he's invited by email, joins by slip instead, is taken off, and is added again with the same email address.

**3. A surname that begins with a no-break space is filed under a blank letter.** This is a small one.

On My listing, paste a surname with U+00A0 before it, as text copied from a web page can have, and save.

- Right: it's filed under its first letter, as it is after an ordinary space.
- Seen: the household comes first in the directory and the booklet, in a section with a blank heading. It's also first in a heading that it shares.

### For the owner to decide
README.md or NOTES.md names each of these gaps, or it follows from their rules. I saw each one happen, and each could hurt someone.

1. **A volunteer can undo an adult's refusal, which SPEC.md says nobody can.** They take Ann off the roll and start the household afresh. When Bo retypes the details, they reach the booklet, though she chose "Clergy only". If she has never chosen, moving her out does as well as taking her off.
2. **A volunteer can answer for anyone who hasn't joined, and can read as clergy.** Ruth invited Ann at a second address of her own, and chose "Booklet too" for her. She then marked Ann as clergy, and read other households' hidden details. She can also use a slip that she printed and correct its adult's name to her own, so that a witness sees "Ruth Ray" waiting.
3. **Whoever helps with a slip can take the account later.** The recovery code that they saw still sets a password after the witness has vouched, until the adult changes their password.
4. **Coming back another way sheds a housemate's say.** Bo joined by email, was taken off, came back by slip, and printed what Ann had hidden. So did a Bo who had never been grouped with her.
5. **A hidden number can be printed with a small change.** `555-0100 555-0199` and `555-0100 22` are taken as an own number, and `Tel 555/0100` as an address. The first is an ordinary way to give two numbers.
6. **A guess at a hidden detail can be confirmed.** Someone who was briefly placed in Ann's household saw which of two lists of names had her child's. A stranger with a former housemate's name, who joined by slip, confirmed her number.
7. **Losing a password and its recovery code freezes a say.** Ann was taken off and added again, as the page advises. Her earlier "All members" kept the home out of the booklet after she chose "Booklet too", and she had no say to give up. A fresh start freed the home's details, but not Bo's own number, which was the home phone.
8. **Some real addresses are refused or hidden.** `1234 120th Ave NE`, `Tokyo 100-0001` and `Haifa 3303112` are taken for phone numbers, and need a comma inside them. `Flat 2, 90 Oak Road` is held back as if it were `Flat 2, 12 Elm Street`.
9. **A slip names nobody to call until a witness puts their name in the booklet.** This is the open question in NOTES.md.
10. **A batch of slips can't be had again.** If it's lost before it's printed, "Print slips" skips those adults for 30 days, and each has to be printed by itself.

## 2027-01-09, at 97f2792
A second review of the same code, which looks where the first didn't. I ran the built server by its calls and in Chromium. Six more bugs are below, and three of them put a hidden detail in the booklet. I didn't retry the first review's.

These held up:
- Upgrades from six earlier releases, each with 13 set histories and 50 random ones, apart from bug 3. Sessions, an open invitation, an unused slip and a waiting account's recovery code carried over.
- Mail through a stand-in SMTP relay: odd addresses, a refused one among good ones, 600 invitations, and a kill while the relay was down. Invitations that had been withdrawn meanwhile weren't sent.
- Two people on one browser, what it keeps after signing out, and unprinted slips during a restart.
- A restart with ADMIN_EMAIL set to a member, or to an admin who had been demoted or removed.
- Order and search for 32 surnames in five scripts, and My listing on a narrow, dark screen.
- 1,500 households that are all listed: the directory opens in 2 s, and the booklet prints its 111 pages in 10 s. A household of 200 is quick too.

I didn't try a relay with TLS or a login, a restore from a backup, or another browser.

### Bugs
**1. Giving up a say over children's names can give away an address and a phone number.**

Ann chooses "Clergy only", and saves `12 Elm Street`, `555-0100` and `Mia`. Bo, who lives with her, chooses "Booklet too". He's moved to a new household, and saves `Mia`. Ann's notice says that her say covers "only its children's names, and not its address or phone". She presses "Give up my say". While the question is open, Bo saves `12 Elm Street` and `555-0100`. It still asks only about "Its children's names", and she presses "Give it up".

- Right: the address and the number stay with clergy, since she agreed to nothing about them. NOTES.md says that she keeps a say until she gives it up. If Bo saves just after her answer, they're held back.
- Seen: the booklet has Bo with all three. Her notice is gone, and she can't take it back.

It also happens if she answers first while offline, and Bo saves before her page reconnects.

**2. A restart can make the app forget a shared address, if the household now has a post office box.**

Ann and Bo choose as above, and she saves `Post Office Cottage, Mill Lane`. Bo is moved to a new household. Ann changes her address to `PO Box 44`. The server is restarted, and Bo saves `Post Office Cottage, Mill Lane`. All of this is under the current release.

- Right: it stays with clergy, as it does without the restart. NOTES.md says that moving a housemate out doesn't let them show a shared address more widely.
- Seen: the booklet has Bo with that address. `P.O. Drawer 5` leaks in the same way.

After the restart, Bo can also confirm a guess at Ann's new box, which he never shared: `PO Box 43` is printed, and `PO Box 44` is held back. Without the restart, both are printed.

**3. An upgrade from the first release leaves retyped details in the booklet, if whoever took them has moved on.**

Under b6a5dbe, Bo lives with Ann, who hasn't joined. He chooses "Booklet too", and saves `12 Elm Street`, `555-0100` and `Mia`. He's moved to a new household, and saves them again. Cy is added there, and chooses "Booklet too". Bo is then moved out, or back in with Ann. Start the current release on that data.

- Right: all three stay with clergy. README.md says that the first start "gives a say to those who still live where a retyped detail was shared". They're held back if the same steps are taken under any of the five later releases or this one, or if Bo stays where he retyped them.
- Seen: the booklet has Cy with all three, while Ann still lives there.

They're also printed if Cy moved out and retyped them, and Bo then cleared his own.

**4. A phone link can have the wrong number.** This one and the next two are small.

Save `(+44) 20 7946 0958` as a home phone, and `+44 (0)20 7946 0111` as an own number.

- Right: the directory's links call +442079460958 and +442079460111.
- Seen: the first is `tel:442079460958`, with no plus. The second is `tel:%2B4402079460111`, with the 0 that mustn't be dialed after a country code.

**5. The roll's search doesn't find a household by its heading.**

Jo Kim and Pat Lee live together, so the roll heads their card "Kim & Lee". Search the roll for `Kim & Lee`, `Kim, Jo` or `kim jo`.

- Right: their card, as the directory finds `Kim & Lee` and `lee kim`. A volunteer who finds nothing may add them twice.
- Seen: none of the three finds a household.

**6. An admin who steps down is told to ask for something that a volunteer can't do.**

The first admin isn't on the roll. They make Vi an admin, and Vi makes them a member. Their directory then says "You aren't on the parish roll. Ask the volunteer to add you."

- Right: a volunteer can add them, or the page says what will work.
- Seen: adding or inviting them at their email address is refused with "Someone else has that address."

### For the owner to decide
These go on from the first review's ten. I saw each one happen.

11. **Splitting a household before its details are entered gets round a refusal.** Ann chose "Clergy only", and Bo was moved out while their home was still blank. Both then saved the same address and phone, and the booklet had them under Bo. README.md's limit speaks only of people who were "never in one household".
12. **A newcomer has no say over an address that was taken earlier.** Bo was moved out and retyped Ann's address, which she allowed. Cy then moved in with her and chose "Clergy only". The address left Ann's entry and stayed in Bo's, and Cy had no notice.
13. **A notice tells a former partner about someone who is wholly hidden.** Ann, at "Clergy only", was moved out and listed `Mia` in her new home. Bo was then told that another household had been given his child's name, and at what minute.
14. **Two says can't be told apart, and giving one up is final.** Bo took Ann's address to one household, and Cy her phone number to another. Her two notices differed in nothing but, at most, their time.
15. **An own number that was once the home phone stays hidden, with no reason given.** Bo moved out with it, and Ann changed her home phone. Her "Clergy only" still hid it, she had no say that she could give up, and his page didn't say that it was held back.
16. **An invitation that can't be used still reads "Invited".** So it does after the relay has refused the address, and 100 days after it was sent. "Print slips" skips that adult.
17. **A disabled keeper locks the home's details.** Bo's request went to Ann, who couldn't sign in, so he couldn't correct the address. The roll offered no fresh start, since nobody had left.
18. **A booklet that's out of date can be printed.** With the volunteer's connection down, Print still had an address that had been hidden 40 s before. The page warned only that it "couldn't be brought up to date".
19. **Some real phone numbers are refused as if they had too few digits.** `030/1234567` is, and so is `555-0100` when it's pasted with a no-break space or hyphen.
