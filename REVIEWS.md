# Reviews

## 8 January 2027, of ac39e1c
I found no wrong miles or money, no lost data, no panic and no leak between customers. There are two small bugs, both in odd text that only staff can enter.

### What I tried
- **A day-by-day model of my own,** against a copy of the server whose only change was a faster calendar. Over 132 histories of four vans and about 11,600 steps, they agreed on every refusal, projection, total, suggestion, list, "goes over on" date and point of the chart's projection.
- **The built server:** strangers, the depot booking days off, 16 callers booking or cancelling at once, a kill and restart, hires from the year 0 to 9999, and odd names and registrations. Data from two earlier releases opened with the same projections. The home screen of 200 vans with 156 bookings each took 0.2 s.
- **The page:** odd numbers, lost replies, double clicks, a tab left open past midnight, a swap or another booking arriving behind an open dialog, someone unlinked or disabled with a van on screen, and pictures of the home and van screens.

### Bugs
1. **Two customers can have names that look the same.** Add "Crust", and then "Crust" followed by U+2800, the blank Braille character that's often pasted as an invisible one. The second should be refused, since NOTES.md says that names are compared ignoring characters that can't be seen. It was accepted, and Customers showed two rows that both read "Crust".
2. **A registration can have a symbol in it.** Hire out "AB™". It should be refused, since NOTES.md allows only letters, digits, spaces, dashes and characters that can't be seen. It was accepted.

### For the owner to decide
These are as NOTES.md says, but could cost a customer. In each, it's 1 March 2027, AA11 drives Coast, 100 a day, and BB22 drives Town, 20 a day. Both drive every day, end on 31 March, and have 2,000 miles at 10p a mile over. With no bookings, a swap saves the whole £100.

1. **One day off can rule out a swap, or most of its saving.** With BB22 off on 2 March only, no swap is offered until that day comes. With BB22 off every Wednesday, the offer is £8 for a one-day swap, and the page doesn't say that the bookings are why. This is the first open question in NOTES.md.
2. **Refusing to end a swap protects nothing, and risks a lost booking.** Adopt the swap, and book BB22 off from 2 through 14 March. The swap now "Can't be ended early". Cancelling, ending and booking again, as the page advises, takes the vans from 2,300 miles to 3,340, which is the very change that was refused. Nothing reminds the customer to book again. This is the second open question.
3. **A mistyped end date cuts a swap short for good, and can add miles.** Book AA11 off on 3 and 4 March and BB22 on 12 and 13 March, and adopt the swap. The depot moves BB22's end date to 6 March and straight back. The vans go from 3,360 miles to 3,520, and the charge from £0 to £56. The form for terms doesn't say that it will shorten a swap.

## 8 January 2027, of e2c4899
This looked where the review above didn't. There's one bug, which every user will meet. I found no wrong miles or money, and no leak between customers.

### What I tried
- **The built server in Chromium:** the top bar's links as staff and as a customer, the screens for returns, customers and people at desktop and phone widths, sorting, filtering and paging, long names, other time zones, and a session that ends behind a half-typed reading.
- **Scenes:** searching, Back and reload with a dialog open, a route or a reading changed behind an open form, mistyped years, midnight in summer time, a clerk demoted with a screen open, and a customer at the staff's addresses. I also took up to 300 random steps, on a copy with the link below replaced.
- **Accounts:** joining when invited, inviting an address that's taken, disabling or promoting someone who's invited, and ADMIN_EMAIL set to a member's address.
- **Saved data:** a second server on the same folder, and each file cut short, altered or missing. When the journal had lost changes, the server refused to start or said so in its log. A kill during eight callers' readings lost none that had been acknowledged. With 6,000 readings on one van and 12,000 ended hires, the screens' queries each took under 0.2 s.

### Bugs
1. **"Vans" in the top bar doesn't work, for anyone.** Sign in as staff or as a customer, open a van, and click "Vans". It should open the home screen, as the other links there open theirs. The page stayed where it was, showed no message, and threw "this link has data that doesn't fit in its address, such as an empty part of its path". In a scene, `tab.click("Vans")` panics. It's the same from Returns, in the bar at the foot of a phone's screen. The logo still leads home.

The first bug of the review above has another form: U+202E followed by "tsurC" is accepted beside "Crust", and Customers draws both as "Crust".

### For the owner to decide
1. **A customer can miss that the depot has ended their swap.** AA11 drives Coast, BB22 drives Town, and they're swapped through 14 March. The depot checks AA11 in at 6 pm on 3 March, on a form that doesn't mention the swap. The notice that BB22 goes back to Town lasts until midnight, as NOTES.md says. At 7 the next morning there's none, and BB22 is counted at 20 miles a day, though its driver was last told to drive Coast's 100.
2. **Disabling an admin leaves their invitations working.** An admin invites a second address of theirs as an admin, and is then disabled. The link still worked, and that account then disabled the first admin. People lists the invitation, but not who sent it.
3. **"Make admin" takes one click, with no question.** It's in the same menu as "Link to a business", and lets a customer see every business. "Make member" undoes it, but leaves them unlinked.
4. **Searching for "AB12CDE" doesn't find "AB12 CDE"** on the depot's home screen, though NOTES.md has them as one van.
5. **"Miles driven" sorts by miles over the allowance.** Ended hires of 8,000, 300 and 1,500 miles, with allowances of 9,000, 100 and 1,000, came out in that order.
6. **One long name pushes everyone's columns out of view,** until the table is scrolled sideways. At 1,280 pixels wide, route names of 56 characters clipped the depot's charges and hid the customer's "End early". A business name of 77 hid every "Check in" on Returns. A stranger who joined as 100 Ws left only the names showing under People.
