# Notes

## Open questions
1. **Should a request lapse when the last keeper leaves?** Here it doesn't. If Ann asks, and Bo is moved out before he answers, whoever next enters the details sees her name and email address, even a stranger who was placed there since. She's told so before she asks, and she never knows who will read a request. If it lapsed, she would have to ask again.

## Rules that must always hold
Who may see and do what:
- A visitor sees only the sign-in form. Nobody joins without an invitation.
- A member sees what was allowed to members, and changes only their own listing and their own home's details.
- Clergy see every name and detail, with those that are for clergy only marked.
- A volunteer keeps the roll and previews the booklet. They read the directory as a member does, unless they are clergy too.
- A volunteer sees every name and email address on the roll, but no address, phone number, child or choice there.
- An admin is a volunteer who also gives out roles and disables accounts.

What is shown:
- My name goes only as far as I allow. Until I choose, everything of mine is for clergy only.
- A shared address or phone number appears only to audiences that everyone sharing it allows. The same goes for children's names.
- What everyone with a say allows does appear.
- A say that came only from a child's name never hides an address or a phone number.
- Searching, sorting and headings never reveal a hidden name or detail. A household with no name to show has no entry.
- The booklet has only what was allowed into it, whoever previews it.

What nobody can do to me:
- Nobody but me can change my choices or my own phone number. Nobody chooses for me if I have no email address.
- Once I have chosen, nobody but me can change my name, and my listing can't be handed to another account.
- Moving me out of a household, or off the roll, doesn't widen what I shared there. I keep my say until I give it up, and my death or departure alone doesn't end it. The one limit is that a fresh start of that household ends my say if I'm off the roll, or if I was moved out and have never chosen.
- While I live in the household where I shared an address or home phone, moving a housemate out doesn't let them show it more widely than I allow, even if I haven't chosen. Nor does taking them off the roll and adding them again with the same email address.
- Once I'm moved back into my household, what I shared there goes no further than if I had never left.
- Putting someone in my household doesn't show them my hidden name or my home's hidden details. Nor can they find those by trying one after another: no account enters new details more than ten times at once, or more than once every 30 days after that.
- As a keeper, I see the sign-in email address of everyone who keeps my home's details or asks to. Being placed in my household shows nobody my hidden name or my email address.
- Only someone who lives in my home can change its details.
- Only a volunteer adds, moves or removes people, or marks clergy.
- Nobody marks themself as clergy, puts themself into someone else's household, or moves someone into their own.

## Other rules
- A household shares its address, its home phone and its children's names. Each adult may also have a phone number of their own, which appears only beside their name.
- Children have no accounts, and the form asks for their first names only, so that they don't give away a surname. They are never in a heading.
- An adult may hide their name and still allow the address, so that the rest of the household can be listed with it.
- A heading is the surnames of the adults who are shown, in alphabetical order. The booklet refers from each later surname to that heading.
- The first adult to enter a home's details keeps them. Another adult there may ask to see and edit them, and a keeper lets them in. If no keeper is left, the next adult starts from a blank form.
- A request shows the keepers the asker's name and sign-in email address. Each keeper sees the other keepers' names and email addresses, above the form. Someone who is only placed or still asking is told of nobody, though their previews have the names that any member sees. The page says who will be told what, before someone asks or lets another in.
- An adult's own number counts as shared if it has been their household's home phone, or a housemate's own number at the same time. Everyone with a say over all of that household then limits it. A fresh start doesn't free it, even after a death, though it can be listed as the home phone again. Numbers are compared by their last seven digits.
- When a shared address, home phone or child's name is typed into another household, everyone who at that moment still lives in the household where it was shared gets a say in the new one, whether or not they have chosen. Starting the new household afresh and retyping doesn't shake them off. Two addresses are the same if they have the same first two words, the same house number and first word of the street, or the same post office box. An address that begins with a box is compared by the box's number, and not by its first two words. Children's names are compared word by word.
- Others with a say over the old household get one too, provided that they are on the roll and have chosen. That happens the first time, and again if the detail has since been shared elsewhere.
- The same happens when someone is moved into a household that already has a detail that they shared elsewhere.
- Whoever is moved back into a household, even one since started afresh, gets a say wherever a detail that they shared there has been taken, at any remove, whether or not they have chosen. That also renews a say that they gave up. They get none where a detail came from, or for one that the household had only while they were away.
- If a household's detail came from the home that someone lives in and shared it in, its fresh start doesn't end their say over that detail, even if they were once listed there too and have never chosen.
- Being added to one's old household again, with the same email address, counts as being moved back. A fresh start doesn't.
- Someone still lives in a household after it's started afresh, since the app can't tell whether they have moved house. So that doesn't end their say over a detail that was taken from it. If they have really left, a volunteer moves them out, and then starts the other household afresh.
- A say covers all that a household shares, even details that are entered later, until it's started afresh.
- But a say that comes only from a child's name covers that household's children's names alone, and follows only those into further households. Its notice says so. If an address or a number brings the same person a say too, it covers everything. So does every say that was saved before says could be narrow.
- My listing offers each say that still limits someone else, once for a household however often it was started afresh, and even if nobody lives there now. Nobody can give up their say over the household that they live in.
- Saving a detail unchanged doesn't bring back a say that was given up. Typing it in anew does, for someone who still lives where it was shared.
- Someone who has been placed in a household can confirm a guess at the details that it had then, by seeing that their own copy is held back. A housemate's own number can be confirmed in the same way. Ten tries are taken to be few enough, though one can hold dozens of children's names.
- Each save that enters a new address, number or list of children uses one of that account's tries, even if it only mends a typo. With none left, an adult can still clear a detail, and change their name and their choices.
- An address or a children's line is refused if it has seven or more digits that only spaces, dots, dashes or brackets separate, unless they're exactly a postal code shaped like 62704-1234. A comma or a line break ends the run. A home phone or an own number is refused if it ends in a bracket, or in one digit set apart.
- That refusal depends on the text alone, uses no try, and says what to do. It applies only to a field that's being changed, so a detail that was saved earlier stays, and doesn't stop the rest of its form.
- A household's details are erased when its last adult leaves. Those who lived there keep the few digits and words that they are compared by. So does a household that a detail was taken to, with where it came from.
- Taking someone off the roll erases their name, their own number and their account. A volunteer or an admin has to be made a member first.
- If they had shared details with anyone, those few digits and words are kept, under a hash of their email address. Whoever is later given that address counts as having shared them. They start with no choices, and the says that they left behind stay as they were.
- Each adult is told how far the others who share their home let each detail go, but not who holds it back.
- Members are told the names of the clergy who are listed, and how many aren't.
- A volunteer is told whether someone has chosen, but not what.
- Volunteers are trusted not to regroup people to learn something, and with inviting a disabled member again.
- A role can be given only to someone who has joined. Disabling an account leaves its listing as it is.
- A volunteer can correct a name until that adult has chosen, and an email address until its invitation is accepted.
