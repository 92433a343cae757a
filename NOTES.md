# Notes

## Open questions
None.

## Rules that must always hold
Who may see and do what:
- A visitor sees only the sign-in form. Nobody joins without an invitation or a slip.
- Someone who is waiting for a witness sees only their check number, even if they're marked as clergy. Nobody else is shown it.
- A member sees what was allowed to members, and changes only their own listing and their own home's details.
- Clergy see every name and detail, with those that are for clergy only marked.
- A volunteer keeps the roll and previews the booklet. They read the directory as a member does, unless they are clergy too.
- A volunteer sees every name, email address and sign-in name on the roll, but no address, phone number, child or choice there.
- An admin is a volunteer who also gives out roles and disables accounts.

What is shown:
- My name goes only as far as I allow. Until I choose, everything of mine is for clergy only.
- A shared address or phone number appears only to audiences that everyone sharing it allows. The same goes for children's names.
- What everyone with a say allows does appear.
- Restarting the same release never changes what is shown, or what will be held back.
- A say that came only from a child's name never hides an address or a phone number.
- Searching, sorting and headings never reveal a hidden name or detail. A household with no name to show has no entry.
- The booklet has only what was allowed into it, whoever previews it. A slip tells of other people only names and numbers that the booklet would show, whoever prints it.
- Everyone whom my slip tells me to call could vouch for me when it was printed.

What nobody can do to me:
- Nobody but me can change my choices or my own phone number. Nobody chooses for me if I haven't joined.
- Beyond what's printed on it, my slip lets nobody see or choose anything until someone vouches who neither printed it nor lives with me.
- Once I've joined, no slip, volunteer or witness can get anyone into my account.
- Once I've changed my password, no earlier recovery code works.
- Joining by slip gives me every protection that joining by email does. Wherever these notes speak of my email address, my sign-in name stands in for it.
- Once I have chosen, nobody but me can change my name, and my listing can't be handed to another account.
- Moving me out of a household, or off the roll, doesn't widen what I shared there. I keep my say until I give it up, and my death or departure alone doesn't end it. The one limit is that a fresh start of that household ends my say if I'm off the roll, or if I was moved out and have never chosen.
- Giving up a say never gives up more than I was asked about.
- While I live in the household where I shared an address or home phone, moving a housemate out doesn't let them show it more widely than I allow, even if I haven't chosen, within the limits that README.md gives. Nor does taking them off the roll and adding them again with the last email address that they had, or with a slip in the same name if they ever had one.
- Once I'm moved back into my household, what I shared there goes no further than if I had never left.
- Putting someone in my household doesn't show them my hidden name or my home's hidden details. Nor can they find those by trying one after another: no account enters new details more than ten times at once, or more than once every 30 days after that.
- As a keeper, I see the sign-in email address of everyone who keeps my home's details or asks to. Being placed in my household shows nobody my hidden name or my email address.
- Only someone who lives in my home can change its details.
- Only a volunteer adds, moves or removes people, or marks clergy.
- Nobody marks themself as clergy, puts themself into someone else's household, or moves someone into their own.

## Other rules
- A household shares its address, its home phone and its children's names. Each adult may also have a phone number of their own, which appears only beside their name.
- Children have no accounts, and the form asks for their first names only, so that they don't give away a surname. They are never in a heading.
- An adult may hide their name and still allow the address, so that the rest of the household can be listed with it.
- A heading is the surnames of the adults who are shown, in alphabetical order. The booklet refers from each later surname to that heading.
- The first adult to enter a home's details keeps them. Another adult there may ask to see and edit them, and a keeper lets them in. If no keeper is left, every request lapses, none can be made, and the next adult starts from a blank form.
- A request shows the keepers the asker's name and sign-in email address. Each keeper sees the other keepers' names and email addresses, above the form. Someone who is only placed or still asking is told of nobody, though their previews have the names that any member sees. The page says who will be told what, before someone asks or lets another in.
- An adult's own number counts as shared if it has been their household's home phone, or a housemate's own number at the same time. Everyone with a say over all of that household then limits it. A fresh start doesn't free it, even after a death, though it can be listed as the home phone again. Numbers are compared by their last seven digits.
- When a shared address, home phone or child's name is typed into another household, everyone who at that moment still lives in the household where it was shared gets a say in the new one, whether or not they have chosen. Starting the new household afresh and retyping doesn't shake them off. Children's names are compared word by word.
- Two addresses are the same if they have the same first two words, the same house number and first word of the street, or the same post office box. An address that begins with a box is compared by the box's number, and not by its first two words.
- A box, or a number of up to four digits with a street's first word after it, counts wherever it stands in an address. A comma or a line break parts a number from what follows. Only the first three count. An ordinal such as "5th" isn't a house number, and nor is a box's number. "Box" with no "PO" is a box only if a number or a single letter follows it, unless it begins the address.
- Others with a say over the old household get one too, provided that they are on the roll and have chosen. That happens the first time, and again if the detail has since been shared elsewhere.
- The same happens when someone is moved into a household that already has a detail that they shared elsewhere.
- Whoever is moved back into a household, even one since started afresh, gets a say wherever a detail that they shared there has been taken, at any remove, whether or not they have chosen. That also renews a say that they gave up. They get none where a detail came from, or for one that the household had only while they were away.
- If a household's detail came from the home that someone lives in and shared it in, its fresh start doesn't end their say over that detail, even if they were once listed there too and have never chosen.
- Being added to one's old household again, with the same email address or a slip in the same name, counts as being moved back. A fresh start doesn't.
- Someone still lives in a household after it's started afresh, since the app can't tell whether they have moved house. So that doesn't end their say over a detail that was taken from it. If they have really left, a volunteer moves them out, and then starts the other household afresh.
- A say covers all that a household shares, even details that are entered later, until it's started afresh.
- But a say that comes only from a child's name covers that household's children's names alone, and follows only those into further households. Its notice says so. If an address or a number brings the same person a say too, it covers everything. So does every say that was saved before says could be narrow.
- My listing offers each say that still limits someone else, once for a household however often it was started afresh, and even if nobody lives there now. Nobody can give up their say over the household that they live in.
- If a say has come to cover more than I was asked about, my answer gives up nothing. I'm told so, and see the new notice. Another child's name doesn't count as more. If I was asked about the children's names and "the details that it had before", another fresh start does.
- Saving a detail unchanged doesn't bring back a say that was given up. Typing it in anew does, for someone who still lives where it was shared. An upgrade doesn't, where the saved data shows that it was given up, even if it now recognizes another detail there.
- Someone who has been placed in a household can confirm a guess at the details that it had then, by seeing that their own copy is held back. A housemate's own number can be confirmed in the same way. Ten tries are taken to be few enough, though one can hold dozens of children's names.
- Each save that enters a new address, number or list of children uses one of that account's tries, even if it only mends a typo. With none left, an adult can still clear a detail, and change their name and their choices.
- An address or a children's line is refused if it has seven or more digits that only spaces, dots, dashes or brackets separate, unless they're exactly a postal code shaped like 62704-1234. A comma or a line break ends the run. A home phone or an own number is refused if it ends in a bracket, or in one digit set apart.
- That refusal depends on the text alone, uses no try, and says what to do. It applies only to a field that's being changed, so a detail that was saved earlier stays, and doesn't stop the rest of its form.
- A household's details are erased when its last adult leaves. Those who lived there keep the few digits and words that they are compared by. So does a household that a detail was taken to, with where it came from.
- Taking someone off the roll erases their name, their own number and their account. A volunteer or an admin has to be made a member first.
- If they had shared details with anyone, those few digits and words are kept, under a hash of their last email address, if they ever had one, even an invitation that they never used. If they ever had a slip, they're also kept under a hash of their name, both as it was on their last slip and as it last was on the roll, ignoring case, accents and spacing. Whoever is later given that address, or a slip in that name, counts as having shared them. They start with no choices, and the says that they left behind stay as they were. Someone who had only an email address or only a slip isn't recognized by the other.
- Each adult is told how far the others who share their home let each detail go, but not who holds it back.
- Members are told the names of the clergy who are listed, and how many aren't.
- A volunteer is told whether someone has chosen, but not what.
- Volunteers are trusted not to regroup people to learn something, and with inviting a disabled member again.
- A role can be given only to someone who has joined. Disabling an account leaves its listing as it is.
- A volunteer can correct a name until that adult has chosen, and an email address until its invitation is accepted.

Joining by slip:
- A volunteer can print a slip for any adult who hasn't joined. Printing all at once covers, by surname, those who have neither an email address nor a slip in force. An unused slip is in force for 30 days, and a used one for as long as its adult is waiting. Neither needs mail.
- A slip is one page in large type, on A4 and US Letter, though very long names may be set smaller. It has the parish, the adult's name, the site's address, a sign-in name, a code, when it expires, the steps, and whom to call. It has nothing about their household.
- "Whom to call" names up to three people who could vouch for that slip as it's printed. Clergy come first and then volunteers, each by surname and then given name. An admin counts as a volunteer, and someone who is both comes once, as clergy. With nobody to name, it says "Ask at the parish office who can vouch for you."
- It leaves out anyone who isn't on the roll, whose account is disabled, or whose name isn't in the booklet, and the next person takes their place. A witness who isn't named may still vouch.
- Each has their full name and one number: their own, or else their home phone, or else none. A number that the booklet wouldn't show is passed over, as if there were none.
- A slip's code is shown only as it's printed, and works once. Case, spaces and hyphens don't matter in it, or in a recovery code.
- A sign-in name is the adult's name, in lower case and without accents or punctuation, and four random digits. Each slip has a new one, and it never changes, even if their name does.
- Using the code sets a password, and shows a recovery code once. Signing in then shows a six-digit check number. Until a volunteer or one of the clergy types that, the adult hasn't joined: they can't change their password, be given a role or be found under Accounts.
- Volunteers and clergy see the name of everyone who is waiting, and whom they live with.
- Nobody vouches for a slip that they printed, or for an adult who lives with them. Nor does a volunteer who lived with the adult, and moved anyone out of that household while the slip was out. A housemate whom another volunteer moved out may vouch. Refused attempts don't count, and nor does anything but six digits.
- Five wrong numbers, from any witnesses, end the slip.
- A new slip, an email invitation or removal from the roll ends an earlier slip or invitation, with every password, sign-in and code that came from it.
- The roll shows whose slip is unused, who is waiting for a witness, and who needs a new slip, since theirs has expired or ended.
- The sign-in name and the recovery code set a new password, sign that account out everywhere, and give a new code in place of the old. That doesn't skip the witness. A wrong code, an unknown name and a disabled account get the same answer.
- Changing a password replaces that account's recovery code, if it has one, and shows the new code once. A change that's refused leaves the code as it was.
- Asking for a mailed link for a sign-in name gets the usual reply, and sends nothing. Someone who has lost both their password and their recovery code is taken off the roll and added again.
