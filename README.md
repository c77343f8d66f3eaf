# Swap Vans, Save Miles

A van depot's portal. Its business customers enter odometer readings and each van's route. The portal projects every van's miles at return, and shows the one swap of routes that would save the most, which the customer can adopt. The depot sees the projected overruns, and checks vans in by confirming their final readings. NOTES.md has the rules and the open questions.

    ADMIN_EMAIL=you@example.com ADMIN_PASSWORD=… stet run --watch    # http://127.0.0.1:8081
    stet prove --thorough && stet test --thorough --scripts

That needs Node 22.15 or later, and one script needs Python 3. Sign in as the admin, add a business under Customers, and hire out its vans. Then invite someone from it under People, or link someone who has joined. `stet run` prints the mail that it would send. With no settings the server still starts, but has no admin. Admins give out roles, and can demote or disable each other.

## What's proved, and what's tested
Proved for every mutation, including any that's added later:
- When a swap is recorded, both vans take each other's routes in the same change, and both are that customer's. The record never changes.
- No customer can change another's van, and a hire never moves to another customer.
- No reading is edited. The depot alone can strike out the latest one, which is kept, or remove a hire that has only its handover reading.
- Only the depot adds businesses, links people to them, opens hires, sets terms or confirms a final reading. It can't change a van's route.
- A hire never changes once its final reading is confirmed.

Proved for the function that decides:
- The swap that's found saves more than nothing, saves just what it says, and no other pair saves more. If none is found, no pair saves anything. That's by the app's own projection. The projection itself, and which vans take part, are only tested.
- A route's miles between two dates count each of its working days once, and no projection is below the miles that have been read.
- The charge is nothing within the allowance, and the rate for each mile past it.
- An odometer takes a reading exactly when it's no lower and no earlier than the latest, and isn't in the future.
- Apart from the store's rules and indexes, a saved van or swap can be opened only for the depot or for someone linked to its business. That each query passes its own caller is only tested.

Checked on every change:
- The readings of a hire that haven't been struck out never go backward. That's part of their type.
- An adopted swap lowers the projected charge of its two vans.
- A van is on one hire at a time.

Everything else is only tested, including all that the page shows, and that a van's next hire starts no lower than its last one ended. The tests read figures, bars and the chart back from the page, and compare the search with a model that drives each van a day at a time. They also try stale screens, people acting at once, lost replies, crashes, strangers and a fleet of 500 vans.

## Finding your way
- src/van.stet projects a van's miles, from src/odometer.stet and share/. src/swap_search.stet finds the swap.
- src/state.stet has the saved data and, with van_rules.stet and swap_rules.stet, its rules. src/access.stet says who may see what.
- src/routes.stet lists the files whose exports the page calls. The page starts in site/src/app.stet.

The page uses Stet's look, data tables, dialogs, menus, tabs, toasts and icons. It leaves the combobox, since a plain select is enough for one depot's customers, and tooltips, since every figure is written out for phones. Stet has no chart, so that's drawn here.

## Putting it online
Stet's pages are experimental, and `stet doc KNOWN.pages` lists their known bugs.

For a hosting service, run `stet release --verify --target x86_64-linux-gnu` and then `stet deploy docker`, which adds a Dockerfile and out/backup. Ship everything in out/, and give it these settings. `stet doc DEPLOY BACKUPS` has the rest.
- HOST=0.0.0.0 serves other machines, and PORT is 8080 by default. HOSTS lists the names that people call it by, separated by commas, such as notes.example.com or a router's nas.lan or nas.fritz.box. The server refuses any other, apart from an address or a local name such as localhost.
- STET_BEHIND_PROXY=https says that a proxy in front of it handles TLS. With no proxy, as on a local network, set it to `none`. Passwords and cookies then travel unencrypted.
- DATA is the folder that it saves in, which has to be on a disk that lasts. After the first start, set DATA_THERE=1, so that it won't start empty if that disk is missing. Back it up with `out/backup --from FOLDER --to NEW_FOLDER`, and never with cp.
- ADMIN_EMAIL and ADMIN_PASSWORD add an admin. Use an address that's yours, since its mail can reset the password. If no admin can sign in, a new address adds another.
- SMTP is the mail relay's HOST:PORT, and SMTP_LOGIN is user:password@HOST if it needs a login. MAIL_FROM is the sender's address, and SITE_URL is where a mail's links lead.
