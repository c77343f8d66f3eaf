# Swap Vans, Save Miles

This is a portal for a van depot and the businesses that hire its vans. Each hire comes with an allowance of miles, and every mile past it is charged for. Often one of a customer's vans is heading over its allowance while another has miles to spare. The portal spots that, and says which two vans should swap routes, for how long, and what it would save.

Customers enter their odometer readings, each van's daily route, and any days when it will be off the road. From those, the portal projects every van's miles and charge at the end of its hire. The depot hires vans out, sees which are heading over, and checks them back in. NOTES.md has the detailed rules.

## Try it
You need Stet, and Node 22.15 or later. From this folder, start the server with its first admin:

    ADMIN_EMAIL=admin@example.com ADMIN_PASSWORD=a-long-password stet run

Open http://127.0.0.1:8080, and sign in with that address and password. The server saves in data/, so to begin again with an empty depot, stop it and delete that folder.

**As the depot,** hire two vans to a customer.
1. Under Customers, type `Crust Bakery` as the business name, and click "Add customer".
2. Click Crust Bakery, and then "Hire out a van". Enter the registration `AA11`, the model `Transit`, an end date 30 days from today, an allowance of `2000` miles, `10` pence per mile over, and `5000` as the odometer at handover. Click "Start hire".
3. Hire out `BB22` in just the same way.
4. Under People, click "Invite someone". Enter `Ann` and `ann@example.com`, choose Crust Bakery as their business, and click "Invite".

**As the customer,** give each van its route, and swap them.

5. `stet run` prints Ann's invitation in the terminal, instead of sending it. Find the lines marked `mail:`, and open the link, without the quotation marks around it. Set the password `another-long-password`, and sign in with it as `ann@example.com`.
6. Click "Set a route" beside AA11. Enter `Coast`, `100` daily miles and Mon–Sun, and click "Save route". Give BB22 the route `Town`, with `20` daily miles, Mon–Sun.
7. The home screen now says "Swap two routes and save £100.00". The swap would run from tomorrow for 13 days. Click "Adopt this swap", and then "Swap routes".

| | Before the swap | Once it's adopted |
|---|---|---|
| AA11's projected miles | 3,000 of 2,000, so 1,000 over | 1,960 of 2,000, so 40 to spare |
| BB22's projected miles | 600 of 2,000, so 1,400 to spare | 1,640 of 2,000, so 360 to spare |
| Projected charges | £100.00 | £0.00 |

Coast is 80 miles a day longer than Town, and 13 days are the fewest that move enough of AA11's miles to BB22. The swap is now listed under Running swaps, where Ann can end it early. After its last day, each van has its own route back.

## Putting a mistake right
Most mistakes are mended on the van's own screen. A reading that's replaced stays in the hire's history, struck out.
- **If a final reading is wrong,** an admin strikes it out, which withdraws the charge, and the van is checked in again. **Once the van has a later hire, open or ended, the final reading stands.** So mend it before the van goes out again, or first remove that later hire, if it can still be removed.
- **If the miles at handover are wrong,** staff can correct them until the final reading is confirmed.
- **If any other reading is wrong,** staff can strike it out, so long as it's the latest.
- **If the current route was mistyped,** the customer sets it again, and chooses "A correction".
- **If days were booked off by mistake,** the customer cancels the booking, which frees its days from tomorrow. If the van was driven on a day that was booked off, the next reading puts its miles right.
- **If a swap was adopted by mistake,** the customer ends it, under Running swaps on their home screen. It stays in Past swaps. If days off the road stand in the way, they cancel those bookings first, and book them again afterward.
- **If a whole hire was entered by mistake,** staff remove it, unless it has had a reading since handover or has been in a swap.

## What's proved, and what's only tested
Stet's prover checks a statement about the code for every possible input, before the program runs. A test tries only some inputs. These two commands run all the proofs and tests. One of the tests needs Python 3, and those of the layout need Chromium.

    stet prove --thorough
    stet test --thorough --scripts

### Proved
**Projections and charges**
- A van's projection is the miles that its readings show, plus its route's miles for each day since the latest. It runs to the hire's end date, or to today if the van is overdue. A day off the road adds nothing, and nor does a van that has gone back.
- Nothing is charged within the allowance, and each mile past it costs the hire's rate.
- Changing a route leaves the days up to today as they were. Correcting one changes no day before that route began. Outside a swap, a correction leaves the van just as though the route had been typed right.
- Days can be booked off only from tomorrow to the end date, on a van that's on hire, and only if none of them is booked already. Booking adds just the days that were typed, and cancelling frees just that booking's days from tomorrow. Neither changes the miles of any day up to today.

**Swaps**
- A suggested swap is of two of the customer's own vans, and it saves money. The figures that come with it are those vans' real projections, before and after.
- No other swap on offer would save more, and the same two vans would save less with an earlier last day. If none is suggested, none on offer saves anything. **A swap is on offer only if it leaves the two vans' total miles the same,** so days off the road can rule out one that would save more. Which pair wins a tie is only tested.
- A swap is adopted only if it's the one that was shown, and is still the best. Both vans then change routes in one step, and no other van changes. At that moment, the projected charge falls by just the saving that was shown. What happens later, such as a booking or an early end, can change it again.
- The record of a swap has the real day, person, vans and routes, with the last day that was promised. It never changes.
- While a swap is running, both vans are on hire and have the same last day, and neither is in another swap. Each will get back the route that the other is driving, even if that has been altered since.
- A swap is never lengthened or restarted. It's cut short only when its customer ends it, one of its vans goes back, or an end date is moved to before its last day.
- Ending a swap early gives both vans their own routes from tomorrow, and changes no other van. Their charges change by the difference between the two totals that the customer was shown. That those are the customer's real totals is only tested.

**Readings and hires**
- A van's odometer takes a reading exactly when it's no lower and no earlier than the latest, and isn't dated in the future.
- No reading is edited, and each one after handover names whoever entered it. Only the depot can strike out the latest or correct a handover, and the old figure is kept.
- A van is on one hire at a time, and a hire never starts below the miles at which an earlier one of that van ended. Finding a van's other hires by their registrations is only tested.
- Once its final reading is confirmed, a hire changes only if an admin strikes that reading out. That never happens while the van has a later hire.
- Only the depot removes a hire, and never one that has had a reading since handover or has been in a swap.

**Who can see and change what**
- A customer's home screen is sent all the vans of their business and no others. Only staff are sent the depot's overview.
- Whatever the request, a saved van or swap is opened only for the depot or for someone from its business, apart from by the server's own rules and indexes.
- A customer can't learn that another's hire exists from any van's screen, or by asking for that hire's readings. That no other reply gives it away is only tested, and how long a reply takes isn't covered.
- No customer can change another's van, and a hire never moves to another customer. Only its customer books or cancels a van's days off.
- Only the depot adds businesses, links people to them, hires out vans, sets terms or confirms a final reading. It can't change a van's route, except by cutting a swap short or removing the whole hire.

The proofs have limits. Those on swaps and changes of route assume that the server's clock hasn't been put back. They say nothing of data that an earlier release saved, they don't rule out a request's stopping with an internal error, and they trust Stet's own libraries.

### Checked on every change
These aren't proved. The server checks them as it runs, and refuses a change that would break one.
- A hire's readings never go backward, apart from those that are struck out, and a van's bookings never overlap.
- Ending a swap early leaves the two vans' total projected miles the same. This check is proved to pass if both vans have the same days off, or none, in what's left of the swap. There's no such check when a van goes back or its end date moves.
- Before a swap is cut short or its routes are altered, its two vans agree about it, and have nothing dated after today.
- No business is given another's name, and only staff set someone else's name.
- Staff aren't linked to a business.
- An invitation that names its sender lasts only while that sender is enabled, and has at least the role that they sent it with. That every new invitation names one is only tested, as is withdrawing it when a sender who was promoted goes back to that role.

### Only tested
A server that refused every request would keep most of the rules above. So it's only tested that a valid request is accepted, that one from an out-of-date screen is refused, and that readings, routes and terms are saved as they were typed.

Everything that the page shows is only tested too. That includes the totals, the lists, the "goes over on" date, the notices and warnings about swaps, the searches and the chart. So are accounts, and working out today's date in London.

The tests compare the whole server with a plain model, which drives each van a day at a time, over random histories. They also try people acting at once, lost replies, crashes, strangers and the longest names that are allowed. With 500 vans on three-year hires, the server has to send the home screen within a second, or within three once each van has four bookings. One test follows the example above.

## Finding your way
The server is in src/, and the page is in site/. The types that both use, such as a route and a hire's terms, are in share/. AGENTS.md has what to know before you change them.
- **Miles:** src/van.stet projects a van's miles and charge, from odometer.stet and days_off.stet.
- **Hires:** src/hires.stet opens a hire and sets its terms, and returns.stet ends it. In between, vans.stet, readings.stet and bookings.stet take its routes, readings and days off. They save through van_edits.stet, which keeps the other van of a swap in step.
- **Finding a swap:** src/swap_search.stet picks the pair, swap_length.stet picks how long it lasts, and suggestions.stet works out the figures to show.
- **The life of a swap:** src/swaps.stet adopts one, running_swaps.stet lists those that are running and ends one early, swap_notices.stet has the two notices about its end, and past_swaps.stet lists them all. van_swaps.stet has what a swap does to one van. The swap back is saved at adoption, so no job runs when it ends.
- **Access:** src/access.stet decides who may see and do what.
- **Saved data:** src/state.stet has the tables, and the files named *_rules.stet have the rules that every change to them must pass. privacy.stet and the files named *_proof.stet hold only proofs.
- **The page** starts in site/src/app.stet. src/routes.stet lists the files whose exports it calls.

The page uses Stet's look, data tables, dialogs, menus, tabs, toasts and icons. It leaves the combobox, since a plain select is enough for one depot's customers, and tooltips, since every figure is written out for phones. Stet has no chart, so that's drawn here.

## Putting it online
Stet's pages are experimental, and `stet doc KNOWN.pages` lists their known bugs.

For a hosting service, run `stet release --verify --target x86_64-linux-gnu` and then `stet deploy docker`, which adds a Dockerfile and out/backup. Ship everything in out/, and give it these settings. `stet doc DEPLOY BACKUPS` has the rest.
- HOST=0.0.0.0 serves other machines, and PORT is 8080 by default. HOSTS lists the names that people call it by, separated by commas, such as notes.example.com or a router's nas.lan or nas.fritz.box. The server refuses any other, apart from an address or a local name such as localhost.
- STET_BEHIND_PROXY=https says that a proxy in front of it handles TLS. With no proxy, as on a local network, set it to `none`. Passwords and cookies then travel unencrypted.
- DATA is the folder that it saves in, which has to be on a disk that lasts. After the first start, set DATA_THERE=1, so that it won't start empty if that disk is missing. Back it up with `out/backup --from FOLDER --to NEW_FOLDER`, and never with cp.
- ADMIN_EMAIL and ADMIN_PASSWORD add an admin. Use an address that's yours, since its mail can reset the password. If no admin can sign in, a new address adds another. Without these two the server still starts, but adds no admin. Admins give out roles under People, and can demote or disable each other.
- SMTP is the mail relay's HOST:PORT, and SMTP_LOGIN is user:password@HOST if it needs a login. MAIL_FROM is the sender's address, and SITE_URL is where a mail's links lead.

## Upgrading
A tab that was left open on the earlier release may ask to be reloaded.

Back up before you first start a release that saves who sent an invitation, that has days off the road, or whose swaps have last days. It opens older data with the same projections, and any swap without a last day stays for good. But an earlier release won't start on what it saves.

Releases before January 2027 took some look-alike registrations, such as one with a no-break space, for different vans. If two such hires are both open, this release won't start, and its log gives their ids. Go back to the earlier release, and remove, end or rename one of them.

**Check the invitations that an earlier release sent.** They have no known sender, so they stay when anyone is disabled or demoted. Under People, look at everyone who's marked "invited", above all as an admin or staff. Withdraw any that you don't trust, and invite the rest again, which makes them yours.

Earlier releases let staff be linked to a business. Demoting someone now ends that link, but check under People that nobody who was demoted before still has one.
