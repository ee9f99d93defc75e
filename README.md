# My Size in That

A web app for one running club, written in Stet. Members report the size that fits them in each shoe that they've owned. Anyone who has worn two models links them by a size difference, and the app draws those links as a map of what runs large or small. Pick a shoe that you haven't worn, and it suggests your size, with the chain of comparisons that leads there from a pair of yours.

    ADMIN_EMAIL=you@example.com ADMIN_PASSWORD=… stet run --watch    # then open http://127.0.0.1:8081
    stet prove --thorough && stet test --thorough --scripts         # needs Node 22.15, Chromium and Python 3.9, or later

Sign in as that admin and list some models. Anyone can join, with a code that's mailed to them, and `stet run` prints the mail. To go by invitation only, change share/joining.stet. Admins appoint moderators on the People screen, and can demote or disable each other.

## What's proved
Of every mutation (src/state.stet):
- Nobody adds, changes or removes another person's fit.
- Only a moderator or an admin changes the list of models, or whose fits count.
- A new fit is in a listed model, and a model that has fits isn't removed.
- A request for a model is in its asker's name, and only they, a moderator or an admin can change it.

Of the functions that work out a size, for any fits that they're given (src/links.stet, median.stet, chains.stet and suggestions.stet):
- Two models are linked exactly when somebody has worn both, and each such member counts once.
- A link's difference is the median of theirs, with a quarter size rounded toward zero.
- A suggestion follows real links from a pair that the member owns, and no chain from any of their pairs is shorter.
- Its size is that pair's plus the differences on the way, and is withheld only if it's outside 1 to 18.
- Every connected model that they haven't reported on gets a chain, and no other model does.

## What's only tested
- Gathering the saved fits for those functions, leaving out disabled accounts', and sending the answers to the page.
- Which of two equally short chains wins, that the search ends, and how large or small each model is said to run.
- That nobody is sent another member's sizes, or told whose a difference is. The compiler checks that only two functions can read a saved size. A clubmate who knows your shoes may still guess that a link is yours.
- That no model is listed twice, and what happens in races, crashes, lost replies and screens that are out of date.
- All of the page, including the map.

The network is worked out afresh for each read. With the 300 models and 150 members of test/large_club.py, that took about a tenth of a second.

## Where things are
- src/ is the server. Start at state.stet, access.stet and network.stet.
- site/ is the page, which starts in site/src/app.stet. share/ is for both.
- NOTES.md has the rules, and what was decided where SPEC.md is silent.

The page uses Stet's look, data table, combobox, dialogs, menus, toasts and icons. It leaves out extra/zoomable, since the map rearranges itself to fit the window at a readable size, and on so tall a picture the zoom buttons were out of sight.

## Putting it online
Stet's pages are experimental, and `stet doc KNOWN.pages` lists their known bugs.

For a hosting service, run `stet release --verify --target x86_64-linux-gnu` and then `stet deploy docker`, which adds a Dockerfile and out/backup. Ship everything in out/, and give it these settings. `stet doc DEPLOY BACKUPS` has the rest.
- HOST=0.0.0.0 serves other machines, and PORT is 8080 by default. HOSTS lists the names that people call it by, separated by commas, such as notes.example.com or a router's nas.lan or nas.fritz.box. The server refuses any other, apart from an address or a local name such as localhost.
- STET_BEHIND_PROXY=https says that a proxy in front of it handles TLS. With no proxy, as on a local network, set it to `none`. Passwords and cookies then travel unencrypted.
- DATA is the folder that it saves in, which has to be on a disk that lasts. After the first start, set DATA_THERE=1, so that it won't start empty if that disk is missing. Back it up with `out/backup --from FOLDER --to NEW_FOLDER`, and never with cp.
- ADMIN_EMAIL and ADMIN_PASSWORD add an admin. Use an address that's yours, since its mail can reset the password. If no admin can sign in, a new address adds another.
- SMTP is the mail relay's HOST:PORT, and SMTP_LOGIN is user:password@HOST if it needs a login. MAIL_FROM is the sender's address, and SITE_URL is where a mail's links lead.
