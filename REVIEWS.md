# Reviews

## 8 January 2027, at 8eee5aa

One bug, in the form for a State. None was found in the dates.

### Bug: typing a group's whole name and pressing Enter can put the State in another group

**Input.** Start a blank treaty, and add three States. For each, type its group under "Groups it belongs to", press Enter, and save: Arden "riparian", Brisa "non-riparian", and then Corvo "riparian". Add the condition "every riparian State", and record Arden's ratification on 1 January 2026.

**Right answer.** Corvo is riparian, since that's what was typed, and it's exactly the name of a group that the treaty has. So "The conditions are not yet met", and Corvo is the one further ratification. The page gives that answer if Tab is pressed in place of Enter.

**What it did.** It put Corvo in "non-riparian", and said "Enters into force on 1 April 2026". The form's suggestion and chip do read "non-riparian", but there's no warning.

The same happens to a new group, though the form says "Pick one, or type your own". With "Annex II" in the treaty, "Annex I" and Enter gives "Annex II". With "non-coastal", "coastal" and Enter gives "non-coastal".

### For the owner to decide

Each of these was seen, and follows README.md.

- **A hidden named day can be lost unseen.** Corvo ratifies on 1 May and names 10 May. Untick the box, correct the action to a signature, save, and correct it back. With the box ticked again, Corvo is bound from 31 May. Neither form spoke of the named day, and Undo only lasts until the page is left. Should the form warn, as it does when a ratification is moved past its hidden day?
- **An early named day isn't explained in the register.** With a start of 2 April, Brisa names 1 February. Its line ends "It names 1 February 2026.", and only "Dates by State" says that it's held to the general date. Should the line say so too?
- **Look-alike names count twice.** "Arden", and "Arden" with a Cyrillic е, are two States, and together meet a clause that asks for two. Should the second be refused, or get a warning?

### What was tried

All of it was on the built page, in Chromium.

- **The proved rules,** against a day-by-day model written for this review: 600 generated treaties, each on five days, with routes, measures, named days, both lapse rules and many actions on one day. The verdict, the trigger and its route, the kind of warning, the candidates and "Dates by State" always agreed.
- **The forms:** half-typed and impossible dates, odd numbers, markup in a name, saving twice, correcting earlier actions, correcting a group's chip, Undo's keys while a form is open, and removing a condition or a route in the middle of typing.
- **Saved work:** replacing a treaty and getting it back, a second tab, full storage, and files that are empty, cut short, edited by hand or begin with a byte order mark.
- **Size:** with four routes, an edit took 0.3 s for 200 States and 544 actions, and 2.3 s for 1,000 States and 2,656 actions.
