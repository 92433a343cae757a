# Notes

## Open questions
1. **May the volunteer see a name that is for clergy only?** They can't group people whom they can't name, so the roll shows them every adult's name and email address. It shows no address, phone number, child or choice. Each adult is told so where they choose.
2. **Should a say end when someone dies or leaves the parish?** The app can't tell that from a volunteer taking a cautious person off the roll, so their last choices go on limiting their old household. The way out takes two steps: a volunteer starts the household afresh, and one of its adults types the details again.
3. **Is a detail shared between people who have never been in one household?** Here it isn't. If the app compared details across the parish, anyone could test a guess at a hidden address, or hide a neighbor's by claiming it. So people who live together have to be grouped together. Someone who has been placed in a household can still confirm a guess at the details that it had then, by seeing that their own copy is held back.
4. **Who checks the volunteer?** They mark who is clergy, and type the address that an invitation goes to. So a dishonest one could invite a second address of their own, and mark that as clergy or answer for someone who hasn't joined yet. Every adult is shown who counts as clergy. Should a second person have to approve these?
5. **How does an adult with no email address choose?** They can't, since nobody may choose for them. They can be on the roll, where they and their household's shared details stay with clergy only.

## Rules that must always hold
Who may see and do what:
- A visitor sees only the sign-in form. Nobody joins without an invitation.
- A member sees what was allowed to members, and changes only their own listing and their own home's details.
- Clergy see every name and detail, with those that are for clergy only marked.
- A volunteer keeps the roll and previews the booklet. They read the directory as a member does, unless they are clergy too.
- An admin is a volunteer who also gives out roles and disables accounts.

What is shown:
- My name goes only as far as I allow. Until I choose, everything of mine is for clergy only.
- A shared address or phone number appears only to audiences that everyone sharing it allows. The same goes for children's names.
- What everyone allows does appear.
- Searching, sorting and headings never reveal a hidden name or detail. A household with no name to show has no entry.
- The booklet has only what was allowed into it, whoever previews it.

What nobody can do to me:
- Nobody but me can change my choices or my own phone number.
- Once I have chosen, nobody but me can change my name, and my listing can't be handed to another account.
- Moving me out of a household, or off the roll, doesn't widen what I shared there. I keep my say until I give it up.
- Putting someone in my household doesn't show them my hidden name or my home's hidden details.
- Only someone who lives in my home can change its details.
- Only a volunteer adds, moves or removes people, or marks clergy.
- Nobody marks themself as clergy, or puts themself into someone else's household.

## Other rules
- A household shares its address, its home phone and its children's names. Each adult may also have a phone number of their own, which appears only beside their name.
- Children have no accounts, and the form asks for their first names only, so that they don't give away a surname. They are never in a heading.
- An adult may hide their name and still allow the address, so that the rest of the household can be listed with it.
- A heading is the surnames of the adults who are shown, in alphabetical order. The booklet refers from each later surname to that heading.
- The first adult to enter a home's details keeps them. Another adult there may ask to see and edit them, which tells the keepers their name, and a keeper lets them in. If no keeper is left, the next adult starts from a blank form.
- An adult's own number counts as shared if it has been their household's home phone, or a housemate's own number at the same time. Numbers are compared by their last seven digits.
- If someone types a former home's address or phone number into a new household, those who shared it get a say there too, provided that they are on the roll and have chosen. Addresses are compared by their first two words.
- A household's details are erased when its last adult leaves. Those who lived there keep the few digits and words that its numbers and addresses are compared by, until they leave the roll.
- Taking someone off the roll erases their name, their own number and their account. A volunteer or an admin has to be made a member first.
- Each adult is told how far the others who share their home let each detail go, but not who holds it back.
- Members are told the names of the clergy who are listed, and how many aren't.
- A volunteer is told whether someone has chosen, but not what.
- A role can be given only to someone who has joined. Disabling an account leaves its listing as it is.
- A volunteer can correct a name until that adult has chosen, and an email address until its invitation is accepted.
