# Swap Vans, Save Miles

A van depot's portal. Its business customers enter odometer readings and each van's route, and book vans off the road for days when they won't be driven. The portal projects every van's miles at return, and shows the one swap of routes that would save the most and how long it should last. The customer can adopt it, and end it early. After its last day, each van has its own route back. The depot sees the projected overruns, and checks vans in by confirming their final readings. NOTES.md has the rules and the open questions.

    ADMIN_EMAIL=you@example.com ADMIN_PASSWORD=… stet run --watch    # http://127.0.0.1:8081
    stet prove --thorough && stet test --thorough --scripts

That needs Node 22.15 or later, and one script needs Python 3. Sign in as the admin, add a business under Customers, and hire out its vans. Then invite someone from it under People, or link someone who has joined. `stet run` prints the mail that it would send. With no settings the server still starts, but has no admin. Admins give out roles, and can demote or disable each other.

## Putting a mistake right
Apart from ending a swap, each of these is on the van's own screen. A reading that's replaced stays in its history, struck out.
- **A final reading:** an admin strikes it out, which withdraws the charge, and the van is checked in again. **Once the van has a later hire, open or ended, the final reading stands.** So mend it before the van goes out again, or remove that hire first if it can still be removed.
- **A handover:** staff correct its miles, until the final reading is confirmed.
- **Any other reading:** staff strike out the latest.
- **A route:** the customer sets it again, and chooses "A correction".
- **A booking:** the customer cancels it, which frees its days from tomorrow. If the van was driven on a day that was booked off, a reading puts its miles right.
- **A swap:** the customer ends it, under Running swaps on their home screen. It stays in Past swaps. If days off would make that add or lose miles, they cancel those bookings first, and book them again afterward.
- **A whole hire:** staff remove it, unless it has had a reading since handover or has been in a swap.

## What's proved, and what's tested
Proved for every mutation, including any that's added later:
- When a swap is recorded, two of that customer's vans take each other's routes from tomorrow through its last day, in the same change. Both are on hire until then, neither is in another running swap, and no other van changes.
- A swap lowers the projected charge by just the saving in its record, and the two vans' projected miles add up to what they did before. The record has the real day, author, registrations and routes, with the last day that both vans were given, and never changes.
- While a swap is running, both vans are on hire, have the same last day, and don't end before it. Each will get back the route that the other is driving, however that's been altered. This holds as long as the server's clock hasn't been put back.
- No swap begins without its record, or is lengthened or restarted. One is only cut short to today by its customer, to today because a van has gone back, or to a van's end date, or today if that has passed.
- A hire begins with no days off the road, and only its own customer changes them. That changes none up to today, and so no miles that are counted by then. It changes nothing else about the van either, so a booking stays through any change of route, terms or readings.
- No customer can change another's van, and a hire never moves to another customer.
- A hire is opened, or given another van's registration, only if that van's other hires have all ended, no higher and no later than this one starts. So a van is on one hire at a time, and its odometer carries on from one to the next.
- No reading is edited or dated in the future, and each one after handover names whoever entered it. The depot alone can strike out the latest one or correct the miles at handover, and the old figure is kept.
- A corrected handover keeps its date and names whoever corrected it. It's never below the final reading of a hire of that van that had ended by that day.
- Only the depot removes a hire, and never one that has had a reading since handover or has been in a swap.
- A hire begins with no route. Its first applies from handover. Apart from a swap back, any other either starts tomorrow or replaces the current one from its first day, and the earlier ones are kept.
- Only the depot adds businesses, links people to them, opens hires, sets terms or confirms a final reading. It can't change a van's route, except by cutting a swap short in those ways, though a hire that it removes takes its route with it.
- A confirmed hire changes only when an admin strikes out its final reading, which changes nothing else about it. That never happens while the van has another hire that's open, or that its readings show to be later.

Those are about changes, so they say nothing of rows that an earlier release saved. A server that refused everything would keep them too. Finding a van's other hires, by their registrations, is only tested. That a valid request is accepted, that one from a stale screen is refused, and that a reading, a correction, a route or a hire's terms are saved as they were typed, is only tested.

Proved for the function that decides:
- A van's projection is the miles that its readings show, plus the miles of each day since the latest, up to its end date, or to today if it's overdue. A day off the road adds nothing, and nor does a van that has gone back.
- A booking is taken only for a van that's on hire, from tomorrow or later through its end date at the latest, and on days that aren't booked already. It adds just the days that were typed. Cancelling frees just the days that the page sent back, from tomorrow.
- Changing a route leaves the days up to today as they were, and gives each later day on the road just the new one, up to any swap back. Taking a route in a swap changes just the days from tomorrow through the last. Both hold as long as the server's clock hasn't been put back past a change of route.
- Correcting a route changes no earlier day, none after a swap back, and no other van but one that will get the route back. Outside a swap, it leaves the van just as though it had been typed so. That the form sends a change or a correction as was chosen is only tested.
- The charge is nothing within the allowance, and the rate for each mile past it.
- A customer's home screen is sent all the vans of the business that they're linked to and no others, each with its own projected charge. Only staff are sent the depot's overview.
- The swap that's suggested is of two of that customer's vans that are on hire, with routes, in no running swap, and with no reading or change of route dated after today. Its last day is from tomorrow to the earlier end date. Its figures are those vans' projections, before and after, and their miles add up to the same. Among the swaps of such pairs that keep their total miles, it saves more than nothing, the same pair would save less with an earlier last day, and none saves more. If none is suggested, none of those saves anything. Which pair wins a tie is only tested.
- A swap is adopted only if it's the one that the page sent back and is still the best. It's then recorded, and both vans have the routes, last day, miles and charges that it showed.
- Only a running swap is ended, and only by someone linked to its business. Both vans then have their own routes from tomorrow, and no other van changes. Their charges change by the difference between the two totals that the page sent back. That those are the customer's real totals is only tested.
- An ending is checked on every call to leave the two vans' projected miles adding up to what they did before, and is refused otherwise. It's proved to pass that check if both vans have the same days off, or none, in what's left of the swap.
- An odometer takes a reading exactly when it's no lower and no earlier than the latest, and isn't in the future.
- Apart from the store's rules and indexes, a saved van or swap can be opened only for the depot or for someone linked to its business.
- Another customer's hire makes no difference to the reply for any van's screen, or to the refusal of its own readings, so neither shows that it exists. That no other reply depends on it is only tested, and timing isn't covered.

The proofs are about calls that return, so they don't rule out a panic. They take the store's and the other libraries' word for what those do, and share the code's idea of today's date in London, which is only tested.

Checked at run time, on every change:
- The readings of a hire that haven't been struck out never go backward. That's part of their type.
- A van's bookings are in order and never overlap, which is part of their type too.
- No business is given another's name, and only staff set someone else's name.
- Before a swap is cut short or its routes are altered, its two vans are checked to be in step, with nothing dated after today. If they aren't, the request is refused.
- Staff can't be linked to a business, and someone who is made staff loses their link.

Everything else is only tested, including all that the page shows, the totals, the lists of running swaps and of bookings, the "goes over on" date, the notice to swap back, the chart, accounts and invitations. A plain model, in src/plain_van.tests, drives each van a day at a time. The projection and the search are compared with it over drawn histories of readings, routes, corrections, bookings, cancellations, swaps, early endings and returns, and so is the whole server, with two customers and restarts. src/mistakes.tests mends drawn mistakes on the page, and compares each hire with one that was typed right. Other tests read figures, bars and the chart back from the page, and break each of the store's rules on purpose. They also try stale screens, people acting at once, lost replies, crashes, strangers and a fleet of 500 vans on three-year hires, whose home screen the server has to send within a second, or within three once each van has four bookings.

## Finding your way
- src/van.stet projects a van's miles, from src/odometer.stet, src/days_off.stet and share/. src/bookings.stet books and cancels days off. src/swap_search.stet finds the swap, with src/swap_length.stet for how long each pair's should be, and src/suggestions.stet works out its figures.
- src/swaps.stet adopts a swap, and src/van_swaps.stet has one van's side of it. Its swap back is saved at adoption, so no job runs when it ends. src/running_swaps.stet keeps the two vans in step, and ends a swap early.
- src/state.stet has the saved data and, with van_rules.stet, plate_rules.stet, swap_rules.stet and running_rules.stet, its rules. src/access.stet says who may see what.
- src/days_off_proof.stet, src/projection_proof.stet, src/running_proof.stet and src/privacy.stet hold only proofs.
- src/routes.stet lists the files whose exports the page calls. The page starts in site/src/app.stet.

The page uses Stet's look, data tables, dialogs, menus, tabs, toasts and icons. It leaves the combobox, since a plain select is enough for one depot's customers, and tooltips, since every figure is written out for phones. Stet has no chart, so that's drawn here.

## Putting it online
Stet's pages are experimental, and `stet doc KNOWN.pages` lists their known bugs.

For a hosting service, run `stet release --verify --target x86_64-linux-gnu` and then `stet deploy docker`, which adds a Dockerfile and out/backup. Ship everything in out/, and give it these settings. `stet doc DEPLOY BACKUPS` has the rest.
- HOST=0.0.0.0 serves other machines, and PORT is 8080 by default. HOSTS lists the names that people call it by, separated by commas, such as notes.example.com or a router's nas.lan or nas.fritz.box. The server refuses any other, apart from an address or a local name such as localhost.
- STET_BEHIND_PROXY=https says that a proxy in front of it handles TLS. With no proxy, as on a local network, set it to `none`. Passwords and cookies then travel unencrypted.
- DATA is the folder that it saves in, which has to be on a disk that lasts. After the first start, set DATA_THERE=1, so that it won't start empty if that disk is missing. Back it up with `out/backup --from FOLDER --to NEW_FOLDER`, and never with cp.
- ADMIN_EMAIL and ADMIN_PASSWORD add an admin. Use an address that's yours, since its mail can reset the password. If no admin can sign in, a new address adds another.
- SMTP is the mail relay's HOST:PORT, and SMTP_LOGIN is user:password@HOST if it needs a login. MAIL_FROM is the sender's address, and SITE_URL is where a mail's links lead.

Back up before you first start a release that has days off the road, or whose swaps have last days. It opens older data with the same projections, and any swap without a last day stays for good. But an earlier release won't start on what it saves.

Releases before January 2027 took some look-alike registrations, such as one with a no-break space, for different vans. If two such hires are both open, this release won't start, and its log gives their ids. Go back to the earlier release, and remove, end or rename one of them.

Earlier releases let staff be linked to a business. Demoting someone now ends that link, but check under People that nobody who was demoted before still has one.
