# Notes

## Open questions
None.

## Rules that must always hold
README.md explains the words that are used here, and has the limits of these rules.

Who may see and do what:
- A visitor sees only the sign-in form. Nobody joins without an invitation or a slip.
- Someone who is waiting sees only their check number, even if they're marked as clergy. Nobody else is shown it.
- A member sees what was allowed to members. Clergy see everything, with what is for clergy only marked.
- A volunteer reads the directory as a member does, unless they are clergy too. The roll shows them no address, phone number, child or choice.
- Only a volunteer adds, moves or removes people, or marks clergy. Only an admin gives out roles and disables accounts.
- Nobody marks themself as clergy, puts themself into someone else's household, or moves someone into their own.

What is shown:
- My name goes only as far as I allow. Until I choose, everything of mine is for clergy only.
- A shared address, phone number or list of children appears to exactly the audiences that everyone with a say over it allows. A say that came only from a child's name never hides an address or a number.
- Searching, sorting and headings never reveal a hidden name or detail. A household with no name to show has no entry.
- The booklet has only what was allowed into it, whoever previews it. A slip tells of other people only what the booklet would, and everyone whom it says to call could vouch for it when it was printed.
- Restarting the same release never changes what is shown, or what will be held back.

What nobody can do to me:
- Nobody but me makes my choices or changes my own number, even if I haven't joined. Once I have chosen, nobody else changes my name or hands my listing to another account.
- Only someone who lives in my home changes its details.
- Beyond what's printed on it, my slip lets nobody see or choose anything until someone vouches who neither printed it nor lives with me. Joining by slip protects me as joining by email does, with my sign-in name in place of my email address.
- Once I've joined, no slip, volunteer or witness can get anyone into my account. Once I've changed my password, no earlier recovery code works.
- Moving me out of a household, or off the roll, doesn't widen what I shared there. I keep my say until I give it up, unless that household is started afresh while I'm off the roll or have never chosen. Once I'm moved back, what I shared there goes no further than if I had never left.
- While I live where I shared an address or a home phone, a former housemate can't show it more widely than I allow, even if I haven't chosen, and even if they left the roll and are recognized on coming back.
- Giving up a say never gives up more than I was asked about.
- Putting someone in my household doesn't show them my hidden name, my email address or my home's hidden details. Nor can they search for those, since no account enters new details more than ten times at once, or more than once every 30 days after that.
- As a keeper, I see the name and email address of everyone who keeps my home's details or asks to.

## Other rules
Listings:
- An adult's own number appears only beside their name. An adult may hide their name and still allow the address, so that the rest of the household can be listed with it.
- Children have no accounts and are never in a heading. The form asks only for their first names, so that they don't give away a surname.
- A heading is the surnames that are shown, in alphabetical order. The booklet refers from each later surname to that heading.
- Each adult is told how far the others in their home let each detail go, but not who holds it back. Members are told the names of the clergy who are listed, and how many aren't.
- With no keeper, nobody can ask to be one, and the next adult starts from a blank form. The page says who will be told what, before someone asks or lets another in.
- Mending a typo uses a try too. With none left, an adult can still clear a detail, and change their name and their choices.
- An address or a children's line is refused if it has seven or more digits that only spaces, dots, dashes or brackets separate, unless they're exactly a postal code shaped like 62704-1234. A phone number is refused if it ends in a bracket, or in one digit set apart. That refusal depends on the text alone, uses no try, says what to do, and applies only to a field that's being changed.

The roll:
- A volunteer is told whether someone has chosen, whose slip is unused, who is waiting, and who needs a new slip. They can correct a name until that adult has chosen, and an email address until its invitation is accepted.
- Only someone who has joined can be given a role. Admins can demote or disable each other, and disabling an account leaves its listing as it is.
- Taking someone off the roll erases their name, their own number and their account. A volunteer or an admin has to be made a member first.
- A household's details are erased when its last adult leaves. The few digits and words that they're compared by are kept, for those who lived there and for any household that they were taken to.
- For someone who leaves the roll, those are kept only if they were shared, under a hash of what that person is recognized by. An invitation that was never used counts. So does their name both on their last slip and last on the roll, ignoring case, accents and spacing. Whoever comes back starts with no choices, and doesn't take over the says that they left behind.

Which details are the same:
- Numbers are compared by their last seven digits, and children's names word by word. An own number counts as shared if it has been the home phone, or a housemate's own number at the same time. Everyone with a say over all of that household then limits it.
- Two addresses are the same if they have the same first two words, the same house number and first word of the street, or the same post office box. One that begins with a box goes by its number, and not by its first two words.
- The first three boxes and houses of up to four digits count wherever they stand. A comma or a line break parts a number from what follows. An ordinal such as "5th" isn't a house number, and nor is a box's number. "Box" with no "PO" needs a number or a single letter after it, unless it begins the address.

Says:
- A detail brings its says when it's typed anew into another household, or when someone who shared it is moved into one that has it. Saving it unchanged brings none back.
- Those who still live where it was shared get a say each time, even through fresh starts of either household, and even if they were once listed in the new one. If they have really left, a volunteer moves them out, and then starts the other household afresh. Others who are owed one get it the first time, and again if the detail has since been shared elsewhere.
- Moving back gives a say at any remove, chosen or not, and renews one that was given up. It gives none where a detail came from, or for one that the household had only while they were away. It counts after a fresh start, and so does being added there again and recognized. A fresh start isn't itself moving back.
- A say covers all that a household shares, even details that are entered later, until it's started afresh. One that comes only from a child's name covers and follows the children's names alone, until an address or a number widens it. Its notice says so.
- A household has one notice however often it was started afresh, and even if nobody lives there now. Nobody can give up their say over the household that they live in.
- If a say has grown since its owner was asked, their answer gives up nothing, and they're told so and see the new notice. Another child's name doesn't count as growing. Another fresh start does, if they were asked about the children's names and "the details that it had before".

Joining by slip:
- A volunteer can print a slip for any adult who hasn't joined. Printing all at once covers, by surname, those who have neither an email address nor a slip in force. An unused slip is in force for 30 days, and a used one for as long as its adult is waiting.
- A slip is one page in large type, on A4 and US Letter, though very long names may be set smaller. It has the parish, the adult's name, the site's address, a sign-in name, a code, when it expires, the steps, and whom to call. It has nothing about their household.
- Whom to call has clergy first and then volunteers and admins, each once, by surname and then given name. It passes over anyone who is off the roll, disabled or not in the booklet, though a witness who isn't named may vouch. With nobody to name, it says "Ask at the parish office who can vouch for you."
- Each has their full name and one number that the booklet would show: their own, or else their home phone, or else none.
- A sign-in name is the adult's name, in lower case and without accents or punctuation, and four random digits. Each slip has a new one. Case, spaces and hyphens don't matter in a code.
- Using a slip's code sets a password and shows the recovery code. Signing in then shows the six-digit check number. Someone who is waiting can't change their password or be found under Accounts, and volunteers and clergy see their name and whom they live with.
- A volunteer who lived with the adult can't vouch if they moved anyone out of that household while the slip was out, but can if another volunteer did. Wrong numbers from all witnesses count toward the five. Refused attempts don't, and nor does anything but six digits.
- A new slip, an email invitation or removal from the roll ends an earlier slip or invitation, with every password, sign-in and code that came from it.
- The sign-in name and the recovery code set a new password, sign that account out everywhere, and give a new code in place of the old. That doesn't skip the witness. A wrong code, an unknown name and a disabled account get the same answer.
- Changing a password replaces that account's recovery code, if it has one, and shows the new code once. A change that's refused leaves the code as it was.
- Asking for a mailed link for a sign-in name gets the usual reply, and sends nothing.
