# Notes

## Open questions
None.

## Rules that always hold
### Who may see and do what
- A visitor can only sign in, join or reset a password.
- Every link in the bar opens its screen, for everyone who's shown it.
- Someone who has joined sees no vans until the depot links them to a business.
- A customer sees their own business's vans, and nothing of any other business. They enter readings, set and correct routes, adopt and end swaps, book and cancel days off the road, and hand vans back.
- The depot's staff see every business. They add businesses, link people to them, hire out vans, change a hire's terms, enter and strike out readings, correct handovers, and confirm final readings. They can't set or correct a customer's routes, or adopt or end a swap. Their only say in routes is that a swap is cut short when one of its vans goes back or its end date moves.
- An admin is staff, and also gives out roles and strikes out final readings.
- Staff aren't linked to a business. Someone who is made staff loses their link, and someone who is demoted sees no vans until the depot links them again.
- Nobody gets in on an invitation whose sender has since been disabled or demoted, unless it was saved with no known sender.

### Swaps
- A swap is suggested only if it lowers the customer's total projected charge. It lowers it by just what it says, and no other pair on offer, with any last day, would lower it more.
- A swap moves miles and never loses any. When a customer adopts or ends one, the two vans' projected miles add up to what they did before.
- A swap never involves another customer's van.
- Both vans change routes together, or neither does, and both get their routes back on the same day.
- No van is in two running swaps, and nothing lengthens or restarts a swap.
- No hire that has been in a swap is removed. The depot is told to correct the handover or confirm a final reading instead.
- Nobody adopts a swap other than the one that they were shown, or ends one on totals other than those that they were shown.
- The record of an adopted swap has the day, the person and the routes of what was really done, with the last day and the saving that were promised, and never changes.

### Days off the road
- No mile is projected for a van on a day when it's off the road.
- Only a van's own customer books or cancels its days off, and neither changes what's counted for any day up to today.

### Readings and hires
- The odometer readings that stand never go backward, in miles or in date, within a hire or from one hire of a van to its next.
- No reading is edited, and a hire's history loses no figure. Only the depot can strike one out, or correct a handover.
- Only the depot sets a hire's terms or confirms a final reading.
- A confirmed hire and its charge change only when an admin strikes out its final reading, and never while the van has a later hire, open or ended.
- A hire never moves to another customer, and a van is on only one hire at a time.
- Nobody is charged for miles within their allowance.

## Other rules
- At 1,280 pixels wide, every table's columns and buttons show without scrolling sideways, for any text that the app accepts. Long names wrap, even with no spaces. A table cuts off text that a browser can't break, such as a run of joined emoji, and the bar shortens your own name.
- The depot is in Britain. Money is in pounds, a rate is in whole pence, and today is the date in London.
- A reading counts as taken at the end of its day, and can't be dated in the future.
- The depot can strike out a van's latest reading. It stays in the van's history, and the next reading is compared with the one before it.
- A route is driven Monday to Friday, Monday to Saturday or every day. Bank holidays count as ordinary days.
- A van's projection is its latest reading, plus its route's daily miles for each day that the route runs from then to the end date, apart from its days off the road. That counts a swap back.
- A swap or a change of route starts tomorrow. The days up to then are counted on the old route, and a change to the same route changes nothing. A van's first route is counted from its latest reading.
- When a van has a route, its form asks whether the new one is a change or a correction, and has no default. A correction replaces the current route's name, miles and week from that route's first day. Only the current route can be corrected. Earlier routes, readings and the records of swaps stay as they are, and so do other vans, apart from one that will get this route back.
- A strike-out or a correction is refused if what it would replace has changed since the screen showed it. A route that's been put back just as it was, with the same first day, counts as unchanged.
- A van with no route is projected to drive no further, and isn't offered for a swap. A spare van's route has 0 daily miles.
- A van that's kept past its end date is projected up to today. One that's due back today or earlier isn't offered for a swap.
- A van that has been handed back stops at that reading and isn't offered for a swap. An ordinary reading puts it back on hire.
- The depot can confirm a final reading whether or not the customer has handed the van back. It's refused if the terms or the handover have changed since the form showed the charge.
- Before a final reading is struck out, the admin is shown the charge that's withdrawn. The hire is then as it was just before, on hire or handed back, and can be confirmed afresh.
- A van's hires are in the order of their readings, and one that's open is the latest. Of two with just the same readings, the later is the one that was entered last.
- A van is known by the letters and digits of its registration, ignoring their case and width, any kind of space or dash, and characters that can't be seen. A registration with anything else in it, such as a full stop or a Cyrillic letter, is refused, and so is one with a character that makes text run from right to left. O and 0 are different, and so are I and 1. A symbol that stands for letters, such as ™, is taken, and counts as those letters.
- Every search of vans finds one by its registration or a part of it, whatever the case, width, spaces and dashes of either.
- A hire keeps a registration that an earlier release took, and its other terms can still be changed.
- A hire is entered on or after the day of handover. It can be removed only while it has had no later reading, even one that's been struck out, and even a final one. A corrected handover doesn't count as one.
- The miles at handover can be corrected until the final reading is confirmed, to no more than the next reading that stands, and no less than the final reading of the van's previous hire. The date stays, the new figure names whoever corrected it, and the old one is struck out, where the customer sees it. The same figure again changes nothing.
- Earlier releases let look-alike hires of one van overlap. One that ended after another's day of handover sets no limit on correcting it.
- A business can't be given another's name, ignoring case, width, extra spaces and characters that can't be seen. Two that an earlier release took stay as they are until one is renamed. A name can still pass for another by a blank Braille character, right-to-left text or another alphabet.
- An invitation can be withdrawn until it's accepted, which ends its link and frees its address. Inviting someone again replaces their name, role and business, so choosing no business unlinks them.
- An invitation belongs to whoever sent it last, even if someone else has since changed its role or business. When they're disabled or their role is lowered, each of theirs that hasn't been accepted is withdrawn in the same step, whatever its role. Enabling or promoting them again brings none back. Accepted accounts stay, and so do invitations with no known sender.

### Booking a van off the road
- A booking runs from a first day through a last day, which may be the same. The first is tomorrow or later, and the last is no later than the end date. A van's bookings can't overlap, though one may start the day after another ends. A van that has gone back can't be booked. A refusal says why.
- The van drives nothing on those days, and nobody makes the miles up. Every projection, charge, total and "goes over on" date counts that, and the chart's projection runs level there.
- A reading stands for all the days up to its own, booked or not, so the chart's line between two readings stays straight.
- A booking belongs to the van. It stays when the route is changed, corrected or swapped, when the end date moves, and when the van goes back. A day that's now past the end date still counts as off if the van is kept that long.
- A van's screen lists the bookings that have a day after today, soonest first, for its customer and the depot.
- Cancelling frees a booking's days from tomorrow, and any up to today stay off the road. It's refused if the booking is no longer listed as it was shown, or once the final reading is confirmed.
- A pair isn't offered a last day if days off would make that swap add or lose miles. They're no obstacle if both vans share them, if both routes are the same length on them, or if they cancel out by the last day.
- Nor can a swap be ended early if days off would make that add or lose miles. The customer is told to cancel those bookings, end the swap and book the days again. Booking and cancelling are never refused because of a swap.
- If no swap is suggested for a van that's heading over, and any of the customer's vans on hire has days off to come, the page says that those can rule a swap out.

### How long a swap lasts
- A swap runs from tomorrow through a last day, no later than the earlier of the two end dates. Each van then has its own route back, without anyone doing anything.
- A pair takes the earliest of its best last days. Of pairs that save the same, the one whose later hire was entered first is suggested, and then the one whose earlier hire was.
- A swap is running from its adoption until its last day arrives. Neither van is offered meanwhile, and if that leaves no suggestion for a van that's heading over, the page says that they were left out.
- Running swaps are listed, soonest to end first, on the customer's home screen and on the depot's screen for that customer. The depot's home screen lists every customer's. Each van's screen says which route it gets back and when, and its chart bends there.
- In a running swap, a change or a correction applies to the route that the van has taken, which returns to its own van as altered. A correction reaches no further back than the swap's first day.
- On the last day, the home screen says to swap back tomorrow, and what each van does then, which may be to start another swap or to be off the road. It says nothing of a pair that has been swapped again with each other. Both vans already show their own routes and can be offered again. From then, a correction reaches no further back than the day after the last day.
- Today becomes a running swap's last day when its customer ends it, or when either van is handed back or has its final reading confirmed, whatever that reading's date. So does a strike-out that leaves a van handed back. That holds on the day of adoption too, and the swap stays in Past swaps.
- Before a customer ends a swap, they're shown their total projected charge before and after. It's refused if either figure has changed since.
- If the depot moves either end date to before a running swap's last day, the new date becomes the last day, or today does if that date has passed.
- If saving a check-in, a hand-back or an end date would cut a running swap short, its form says so beforehand, with the other van and the new last day. It says nothing of the kind otherwise, and the save isn't refused. A strike-out that leaves a van handed back has no warning.
- Once a swap's real last day is earlier than the promised one, however that came about, the customer's home screen has a notice, and so does the depot's screen for that customer. It names both vans and both dates, and says that they have their own routes back from the day after. It stays through the seventh day after the real last day, unless those two vans are swapped with each other again, even on a later hire.
- Past swaps has every swap that was adopted, running or not, with the last day and the saving that were promised, and the real last day if it differs.
- A swap that an earlier release saved has no last day. It stays for good, and isn't running.
- If the server's clock is put back to before a reading or a change of route on either van of a running swap, whatever would alter that swap or its routes is refused until the clock catches up.
