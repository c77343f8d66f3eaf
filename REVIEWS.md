# Reviews

## 8 January 2027, of ac39e1c
I found no wrong miles or money, no lost data, no panic and no leak between customers. There are two small bugs, both in odd text that only staff can enter.

### What I tried
- **A day-by-day model of my own,** against a copy of the server whose only change was a faster calendar. Over 132 histories of four vans and about 11,600 steps, they agreed on every refusal, projection, total, suggestion, list, "goes over on" date and point of the chart's projection.
- **The built server:** strangers, the depot booking days off, 16 callers booking or cancelling at once, a kill and restart, hires from the year 0 to 9999, and odd names and registrations. Data from two earlier releases opened with the same projections. The home screen of 200 vans with 156 bookings each took 0.2 s.
- **The page:** odd numbers, lost replies, double clicks, a tab left open past midnight, a swap or another booking arriving behind an open dialog, someone unlinked or disabled with a van on screen, and pictures of the home and van screens.

### Bugs
1. **Two customers can have names that look the same.** Add "Crust", and then "Crust" followed by U+2800, the blank Braille character that's often pasted as an invisible one. The second should be refused, since NOTES.md says that names are compared ignoring characters that can't be seen. It was accepted, and Customers showed two rows that both read "Crust".
2. **A registration can have a symbol in it.** Hire out "AB™". It should be refused, since NOTES.md allows only letters, digits, spaces, dashes and characters that can't be seen. It was accepted.

### For the owner to decide
These are as NOTES.md says, but could cost a customer. In each, it's 1 March 2027, AA11 drives Coast, 100 a day, and BB22 drives Town, 20 a day. Both drive every day, end on 31 March, and have 2,000 miles at 10p a mile over. With no bookings, a swap saves the whole £100.

1. **One day off can rule out a swap, or most of its saving.** With BB22 off on 2 March only, no swap is offered until that day comes. With BB22 off every Wednesday, the offer is £8 for a one-day swap, and the page doesn't say that the bookings are why. This is the first open question in NOTES.md.
2. **Refusing to end a swap protects nothing, and risks a lost booking.** Adopt the swap, and book BB22 off from 2 through 14 March. The swap now "Can't be ended early". Cancelling, ending and booking again, as the page advises, takes the vans from 2,300 miles to 3,340, which is the very change that was refused. Nothing reminds the customer to book again. This is the second open question.
3. **A mistyped end date cuts a swap short for good, and can add miles.** Book AA11 off on 3 and 4 March and BB22 on 12 and 13 March, and adopt the swap. The depot moves BB22's end date to 6 March and straight back. The vans go from 3,360 miles to 3,520, and the charge from £0 to £56. The form for terms doesn't say that it will shorten a swap.
