# Notes

## Open questions
None.

## Rules that always hold
### Who may see and do what
- A visitor can only sign in, join or reset a password. Someone who has joined sees no vans until the depot links them to a business.
- A customer sees their own business's vans, and nothing of any other business. They enter readings and hand vans back, and they alone set and correct routes, adopt and end swaps, and book and cancel days off the road.
- The depot's staff see every business, and can enter readings. They alone add businesses, link people to them, hire out vans, set terms, strike out readings, correct handovers and confirm final readings. Their only say in routes is that a swap is cut short when one of its vans goes back or its end date moves.
- An admin is staff, and also gives out roles and strikes out final readings.
- Staff aren't linked to a business. Someone who is made staff loses their link, and someone who is demoted sees no vans until the depot links them again.
- Nobody gets in on an invitation whose sender has since been disabled or demoted, unless it was saved with no known sender.
- Every link in the bar opens its screen, for everyone who's shown it.

### Readings and hires
- The odometer readings that stand never go backward, in miles or in date, within a hire or from one hire of a van to its next.
- No reading is edited, and a hire's history loses no figure.
- A confirmed hire and its charge change only when an admin strikes out its final reading, and never while the van has a later hire, open or ended.
- A hire never moves to another customer, and a van is on only one hire at a time.
- Nobody is charged for miles within their allowance.
- No mile is projected for a van on a day when it's off the road, and neither booking nor cancelling changes what's counted for any day up to today.

### Swaps
- A swap is suggested only if it lowers the customer's total projected charge. It lowers it by just what it says, and no other pair on offer, with any last day, would lower it more.
- A swap moves miles and never loses any. When a customer adopts or ends one, the two vans' projected miles add up to what they did before.
- A swap never involves another customer's van.
- Both vans change routes together, or neither does, and both get their routes back on the same day.
- No van is in two running swaps, and nothing lengthens or restarts a swap.
- No hire that has been in a swap is removed. The depot is told to correct the handover or confirm a final reading instead.
- Nobody adopts a swap other than the one that they were shown, or ends one on totals other than those that they were shown.
- The record of an adopted swap has the day, the person and the routes of what was really done, with the last day and the saving that were promised, and never changes.

## Other rules
### People and names
- An invitation belongs to whoever sent it last, even if someone else has since changed its role or business. Sending it again replaces the name, role and business, so choosing no business unlinks them. Until it's accepted it can be withdrawn, which ends its link and frees its address. That also happens, whatever its role, in the step that disables its sender or lowers their role, and enabling or promoting them again doesn't bring it back.
- A business can't be given another's name, ignoring case, width, extra spaces and characters that can't be seen. That doesn't catch a blank Braille character, right-to-left text or another alphabet.
- A van is known by the letters and digits of its registration, ignoring their case and width, any kind of space or dash, and characters that can't be seen. Every search of vans finds one in that way too, by any part of its registration. O and 0 are different, and so are I and 1, and a symbol such as ™ counts as the letters that it stands for. A registration with anything else in it is refused, such as a full stop, a Cyrillic letter or a character that makes text run from right to left.
- At 1,280 pixels wide, every table's columns and buttons show without scrolling sideways, for any text that the app accepts. Long names wrap, even with no spaces. A table cuts off text that a browser can't break, such as a run of joined emoji, and the bar shortens your own name.

### Hires and readings
- The depot is in Britain. Money is in pounds, a rate is in whole pence, and today is the date in London.
- A hire is entered on or after the day of handover. Any later reading stops it from being removed, even one that's been struck out, but a corrected handover doesn't. A van's hires are in the order of their readings, and one that's open is the latest. Of two with just the same readings, the later is the one that was entered last.
- A reading counts as taken at the end of its day. Once the latest is struck out, the next is compared with the one before it.
- A van that has been handed back stops at that reading, until an ordinary reading puts it back on hire.
- The depot can confirm a final reading whether or not the van has been handed back. Before an admin strikes one out, they're shown the charge that's withdrawn. The hire is then as it was just before, on hire or handed back.
- A handover can be corrected to no more than the next reading that stands, and no less than the final reading of the van's previous hire. The date stays, the new figure names whoever corrected it, and the customer sees the old one struck out. The same figure again changes nothing.
- A strike-out or a correction is refused if what it would replace has changed since the screen showed it. So is a final reading if the terms or the handover have, and a cancellation if the booking has. A route that's been put back just as it was, with the same first day, counts as unchanged.

### Routes and projections
- A route is driven Monday to Friday, Monday to Saturday or every day, and bank holidays count as ordinary days. A spare van's route has 0 daily miles.
- A van with no route is projected to drive no further, and its first route is counted from its latest reading. After that, its form asks whether a new one is a change or a correction, and has no default. A change starts tomorrow, and one to the same route changes nothing. A correction replaces the current route's name, miles and week from that route's first day. Earlier routes, readings and the records of swaps stay as they are.
- In a running swap, a change or a correction applies to the route that the van has taken, which returns to its own van as altered. No other van changes. A correction reaches no further back than the swap's first day, and from its last day on, no further back than the day after that.

### Days off the road
- A booking runs from a first day through a last day, which may be the same. It may start the day after another ends. A refusal says why, and it's never because of a swap.
- Nobody makes up the miles of those days. Every charge, total and "goes over on" date counts that, and the chart's projection runs level there. A reading stands for all the days up to its own, booked or not, so the chart's line between two readings stays straight.
- A booking belongs to the van. It stays when the route is changed, corrected or swapped, when the end date moves, and when the van goes back. A day that's now past the end date still counts as off if the van is kept that long.
- A van's screen lists the bookings that have a day after today, soonest first, for its customer and the depot. One can be cancelled until the final reading is confirmed.

### Swaps
- A van is offered for a swap if it's on hire, has a route, is due back after today and is in no running swap. A swap runs from tomorrow through a last day, no later than the earlier of the two end dates. A pair takes the earliest of its best last days. Of pairs that save the same, the one whose later hire was entered first is suggested, and then the one whose earlier hire was.
- A pair isn't offered a last day, and a swap can't be ended early, if days off would make that add or lose miles. They're no obstacle if both vans share them, if both routes are the same length on them, or if they cancel out by the last day. A customer who can't end a swap is told to cancel those bookings, end it and book the days again.
- If no swap is suggested while a van is heading over, the page says that the vans of any running swap were left out. If any of the customer's vans on hire has days off to come, it also says that those can rule a swap out.
- A swap is running from its adoption until its last day arrives. Running swaps are listed, soonest to end first, on the customer's home screen and on the depot's screen for that customer, and the depot's home screen lists every customer's. Each van's screen says which route it gets back and when, and its chart bends there. Past swaps has every swap that was adopted, running or not, and gives the real last day too if it differs from the promised one.
- A running swap is cut short, even on the day of its adoption, in these ways. Today becomes its last day when its customer ends it, having been shown their total projected charge before and after. So it does when either van is handed back or has its final reading confirmed, whatever that reading's date, or when a strike-out leaves one handed back. If either end date is moved to before the last day, the new date becomes the last day, or today does if that date has passed.
- The form for a check-in, a hand-back or an end date warns just when saving it would cut a swap short, with the other van and the new last day. The save isn't refused.
- On a swap's last day, both vans already show their own routes and can be offered again. The home screen says to swap back tomorrow, and what each van does then, which may be to start another swap or to be off the road. It says nothing of a pair that has been swapped again with each other.
- Once a swap has been cut short, the customer's home screen has a notice, and so does the depot's screen for that customer. It names both vans and both last days, and says that they have their own routes back from the day after the real one. It stays through the seventh day after that last day, unless those two vans are swapped with each other again, even on a later hire.
- If the server's clock is put back to before a reading or a change of route on either van of a running swap, whatever would alter that swap or its routes is refused until the clock catches up.

### What an earlier release saved
- A swap that was saved with no last day stays for good, and isn't running.
- A registration or a business's name that would now be refused stays until it's changed, and doesn't stop a hire's other terms from being changed. Look-alike hires of one van may overlap, and one that ended after another's day of handover sets no limit on correcting it.
