# Swap Vans, Save Miles

A van depot's portal. Its business customers enter odometer readings and each van's route, and book vans off the road for days when they won't be driven. The portal projects every van's miles at return, and shows the one swap of routes that would save the most and how long it should last. The customer can adopt it, and end it early. After its last day, each van has its own route back, and the customer is told if that day has been brought forward. The depot sees the projected overruns, and checks vans in by confirming their final readings. NOTES.md has the rules and the open questions.

    ADMIN_EMAIL=you@example.com ADMIN_PASSWORD=… stet run --watch    # http://127.0.0.1:8081
    stet prove --thorough && stet test --thorough --scripts

That needs Node 22.15 or later. One script needs Python 3, and the tests of layout need Chromium. Sign in as the admin, add a business under Customers, and hire out its vans. Then invite someone from it under People, or link someone who has joined. `stet run` prints the mail that it would send. With no settings the server still starts, but has no admin. Admins give out roles, and can demote or disable each other. Demoting or disabling someone withdraws the invitations that they sent and nobody has accepted.

## Putting a mistake right
Apart from ending a swap, each of these is on the van's own screen. A reading that's replaced stays in its history, struck out.
- **A final reading:** an admin strikes it out, which withdraws the charge, and the van is checked in again. **Once the van has a later hire, open or ended, the final reading stands.** So mend it before the van goes out again, or remove that hire first if it can still be removed.
- **A handover:** staff correct its miles, until the final reading is confirmed.
- **Any other reading:** staff strike out the latest.
- **A route:** the customer sets it again, and chooses "A correction".
- **A booking:** the customer cancels it, which frees its days from tomorrow. If the van was driven on a day that was booked off, a reading puts its miles right.
- **A swap:** the customer ends it, under Running swaps on their home screen. It stays in Past swaps. If days off would make that add or lose miles, they cancel those bookings first, and book them again afterward.
- **A whole hire:** staff remove it, unless it has had a reading since handover or has been in a swap.

## What's proved, and what's tested
Proved of every change to the saved data, including by code that's added later:
- When a swap is adopted, two of that customer's vans take each other's routes from tomorrow through its last day, in one step. Both are on hire until then, neither is in another running swap, and no other van changes.
- Adopting a swap lowers the projected charge by just the saving in its record, and leaves the two vans' total projected miles as they were. That's about the moment of adoption. A later booking, cancellation or cutting short can change both.
- A swap's record has the real day, person, registrations, routes and promised last day, and never changes.
- While a swap is running, both vans are on hire, have the same last day, and aren't due back before it. Each will get back the route that the other is driving, however that's been altered.
- No swap begins without its record, or is lengthened or restarted. It's cut short in only three ways: its customer ends it today, a van goes back and it ends today, or a van's end date moves and it ends then, or today if that has passed.
- A hire begins with no days off the road, and only its own customer books or cancels them. Neither changes the miles counted for any day up to today, or anything else about the van. A booking stays through any change of route, terms or readings.
- No customer can change another's van, and a hire never moves to another customer.
- A hire is opened, or given another van's registration, only if that van's other hires have all ended, no higher and no later than this one starts. So a van is on one hire at a time, and its odometer carries on from one to the next.
- No reading is edited or dated in the future, and each one after handover names whoever entered it. The depot alone can strike out the latest one or correct the miles at handover, and the old figure is kept.
- A corrected handover keeps its date and names whoever corrected it. It's never below the final reading of a hire of that van that had ended by that day.
- Only the depot removes a hire, and never one that has had a reading since handover or has been in a swap.
- A hire begins with no route, and its first applies from handover. Apart from a swap back, a later route either starts tomorrow or replaces the current one from its first day. The routes before that are kept.
- Only the depot adds businesses, links people to them, opens hires, sets terms or confirms a final reading. It can't change a van's route, except by cutting a swap short or removing the whole hire.
- A confirmed hire changes only when an admin strikes out its final reading, which changes nothing else about it. That never happens while the van has another hire that's open, or that its readings show to be later.

Those rules are about changes, so they say nothing of what an earlier release saved. A server that refused everything would keep them too. So these are only tested:
- That a valid request is accepted, and one from an out-of-date screen is refused.
- That a reading, a correction, a route or a hire's terms are saved as they were typed.
- Finding a van's other hires by their registrations.

Proved of the code that does each job:
- A van's projection is the miles that its readings show, plus its route's miles for each day since the latest, up to its end date, or to today if it's overdue. A day off the road adds nothing, and nor does a van that has gone back.
- A booking is taken only if the van is on hire, the first day is tomorrow or later, the last is no later than the end date, and none of the days is booked already. It adds just the days that were typed. Cancelling frees just that booking's days from tomorrow.
- Changing a route leaves the days up to today as they were. Each later day on the road has just the new route, up to any swap back. A swap changes just the days from tomorrow through its last.
- Correcting a route changes no day before that route began, none after a swap back, and no other van but one that will get the route back. Outside a swap, it leaves the van just as though the route had been typed right. That the form sends a change or a correction, as was chosen, is only tested.
- The charge is nothing within the allowance, and the rate for each mile past it.
- A customer's home screen is sent all the vans of their business and no others, each with its own projected charge. Only staff are sent the depot's overview.
- A suggested swap is of two of that customer's vans that are on hire, have routes and are in no running swap. Its last day is from tomorrow to the earlier end date. Its figures are those vans' projections, before and after, and it saves money.
- **Only swaps that keep the two vans' total miles are considered,** so days off can rule out one that would save more. Of those that are considered, none saves more than the one that's suggested, and the same pair would save less with an earlier last day. If none is suggested, none of them saves anything. Which pair wins a tie is only tested.
- A swap is adopted only if it's the one that was shown and is still the best. It's then recorded, and both vans have the routes, last day, miles and charges that were shown.
- "End early" works only on a running swap, and only for someone from its business. Both vans then have their own routes from tomorrow, and no other van changes. Their charges change by the difference between the two totals that were shown. That those are the customer's real totals is only tested.
- "End early" is checked on every call to keep the two vans' total projected miles, and is refused otherwise. It's proved to pass if both vans have the same days off, or none, in what's left of the swap. There's no such check when a van goes back or its end date moves.
- An odometer takes a reading exactly when it's no lower and no earlier than the latest, and isn't in the future.
- A saved van or swap can be opened only for the depot or for someone from its business, apart from by the store's own rules and indexes.
- A customer can't learn that another's hire exists from any van's screen, or by asking for that hire's readings. That no other reply gives it away is only tested, and how long a reply takes isn't covered.

The rules on running swaps, changes of route and suggestions assume that the server's clock hasn't been put back. Today's date in London is only tested. The proofs don't rule out a panic, and they trust the store and the other libraries.

Checked at run time, on every change:
- The readings of a hire that haven't been struck out never go backward. That's part of their type.
- A van's bookings are in order and never overlap, which is part of their type too.
- No business is given another's name, and only staff set someone else's name.
- Before a swap is cut short or its routes are altered, its two vans are checked to be in step, with nothing dated after today. If they aren't, the request is refused.
- Staff can't be linked to a business, and someone who is made staff loses their link.
- An invitation that names its sender does so until it's accepted or withdrawn, and that sender is enabled and has at least the role that they sent it with. That every new invitation names one is only tested, as is withdrawing it when a sender who was promoted goes back to that role.

Everything else is only tested, including all that the page shows, the totals, the lists of running swaps and of bookings, the "goes over on" date, the notices to swap back and that a swap was cut short, the forms' warnings of that, the searches, the chart and accounts. A plain model, in src/plain_van.tests, drives each van a day at a time. The projection and the search are compared with it over drawn histories of readings, routes, corrections, bookings, cancellations, swaps, early endings and returns, and so is the whole server, with two customers and restarts. src/mistakes.tests mends drawn mistakes on the page, and compares each hire with one that was typed right. src/invitations.tests compares drawn invitations, roles and disablings with a model, and src/cut_short.tests compares each form's warning with what saving it does. src/long_names.tests measures the screens in Chromium, with the longest text that's allowed. Other tests follow the bar's links, read figures, bars and the chart back from the page, and break each of the store's rules on purpose. They also try stale screens, people acting at once, lost replies, crashes, strangers and a fleet of 500 vans on three-year hires, whose home screen the server has to send within a second, or within three once each van has four bookings.

## Finding your way
- src/van.stet projects a van's miles, from src/odometer.stet, src/days_off.stet and share/. src/bookings.stet books and cancels days off. src/swap_search.stet finds the swap, with src/swap_length.stet for how long each pair's should be, and src/suggestions.stet works out its figures.
- src/swaps.stet adopts a swap and lists those that were cut short, and src/van_swaps.stet has one van's side of it. Its swap back is saved at adoption, so no job runs when it ends. src/running_swaps.stet keeps the two vans in step, and ends a swap early.
- src/state.stet has the saved data and, with van_rules.stet, plate_rules.stet, swap_rules.stet and running_rules.stet, its rules. src/access.stet says who may see what.
- src/days_off_proof.stet, src/projection_proof.stet, src/running_proof.stet and src/privacy.stet hold only proofs.
- src/routes.stet lists the files whose exports the page calls. The page starts in site/src/app.stet.

The page uses Stet's look, data tables, dialogs, menus, tabs, toasts and icons. It leaves the combobox, since a plain select is enough for one depot's customers, and tooltips, since every figure is written out for phones. Stet has no chart, so that's drawn here.

## Putting it online
Stet's pages are experimental, and `stet doc KNOWN.pages` lists their known bugs.

For a hosting service, run `stet release --verify --target x86_64-linux-gnu` and then `stet deploy docker`, which adds a Dockerfile and out/backup. Ship everything in out/, and give it these settings. `stet doc DEPLOY BACKUPS` has the rest.
- HOST=0.0.0.0 serves other machines, and PORT is 8080 by default. HOSTS lists the names that people call it by, separated by commas, such as notes.example.com or a router's nas.lan or nas.fritz.box. The server refuses any other, apart from an address or a local name such as localhost.
- STET_BEHIND_PROXY=https says that a proxy in front of it handles TLS. With no proxy, as on a local network, set it to `none`. Passwords and cookies then travel unencrypted.
- DATA is the folder that it saves in, which has to be on a disk that lasts. After the first start, set DATA_THERE=1, so that it won't start empty if that disk is missing. Back it up with `out/backup --from FOLDER --to NEW_FOLDER`, and never with cp.
- ADMIN_EMAIL and ADMIN_PASSWORD add an admin. Use an address that's yours, since its mail can reset the password. If no admin can sign in, a new address adds another.
- SMTP is the mail relay's HOST:PORT, and SMTP_LOGIN is user:password@HOST if it needs a login. MAIL_FROM is the sender's address, and SITE_URL is where a mail's links lead.

Back up before you first start a release that saves who sent an invitation, that has days off the road, or whose swaps have last days. It opens older data with the same projections, and any swap without a last day stays for good. But an earlier release won't start on what it saves.

Releases before January 2027 took some look-alike registrations, such as one with a no-break space, for different vans. If two such hires are both open, this release won't start, and its log gives their ids. Go back to the earlier release, and remove, end or rename one of them.

**Check the invitations that an earlier release sent.** They have no known sender, so they stay when anyone is disabled or demoted. Under People, look at everyone who's marked "invited", above all as an admin or staff. Withdraw any that you don't trust, and invite the rest again, which makes them yours.

Earlier releases let staff be linked to a business. Demoting someone now ends that link, but check under People that nobody who was demoted before still has one.
