# My Size in That

A web app for one running club, written in Stet. Members report the size that fits them in each shoe that they've owned. Anyone who has worn two models links them by a size difference, and the app draws those links as a map of what runs large or small. Pick a shoe that you haven't worn, and it suggests your size, with the chain of comparisons that leads there from a pair of yours. Mark one pair as your best fit, and the chain starts there whenever no other pair has a shorter one.

On the map and on Models, a size that the club's other comparisons contradict has a yellow triangle. One that only rests on a single runner has a gray disc with a 1.

Sizes are entered as they're printed on the shoe, in UK, US men's or US women's, and each member chooses the scale that they see. Each model's label, which moderators set, says how it converts. Links are worked out in UK.

    ADMIN_EMAIL=you@example.com ADMIN_PASSWORD=… stet run --watch    # then open http://127.0.0.1:8081
    stet prove --thorough && stet test --thorough --scripts         # needs Node 22.15, Chromium and Python 3.9, or later

Sign in as that admin and list some models. Joining is by invitation only. Moderators invite people on the People screen, and `stet run` prints the mail. Admins appoint moderators there, and can demote or disable each other.

## Limits
- There are no EU sizes.
- How a model runs is often a guess. If all the runners but one agree, two models that three of them have both worn are drawn as far apart as they say. And a report in one part of the map can't bend a part that meets it at just one model. Where those rules don't settle it, the map draws on all of the reports, starting with the links on which three runners agree. A runner with many pairs can then still outweigh a few others, and the triangle, which goes by the map, can be wrong. In drawn clubs with a quarter of the fits ½ off, two models were their true distance apart about two times in three.
- A best fit doesn't outrank a chain with fewer links from another pair.
- A model has one label for all of its sizes, even if its brand converts small and large ones differently.
- A moderator may work out a runner's scale by changing a label, and seeing which links move.
- Fits from before there were scales count as UK until their member chooses a scale. If they weren't UK, they skew the links between models whose labels differ. A suggestion doesn't say when it rests on them.
- It's each account that counts once, so moderators are trusted to invite each person once.
- Disabling someone ends their waiting invitations. A second account of theirs that was already accepted has to be disabled separately.
- An invitation from before senders were recorded shows no "invited by", and outlasts its sender. Delete it on People if it shouldn't.
- Enough very full accounts still overload the map, for everyone. One account with all 300 fits was no trouble, but a request ran out of memory with about 15 such accounts among 1,000 models, and with about 140 among 300 models.

## What's proved
Of every change to the club's data (src/state.stet). These are also checked as each change is made:
- Nobody adds, changes or removes another person's fit, or chooses their scale.
- Nobody sets or clears another person's best fit. A member has at most one, and it's always a pair that they have.
- Nobody adds or changes a fit until they've chosen a scale.
- Only a moderator or an admin changes the list of models, their labels, or whose fits count.
- Every fit is in a listed model, so a model that has fits isn't removed.
- A new fit never takes its member over 300.
- A request for a model is in its asker's name, and only they, a moderator or an admin can change it. What it asks for never changes, and has no label.
- Nobody puts an invitation in someone else's name, and only a moderator or an admin puts one in their own.

Of accounts (src/account.stet and src/invitations.stet):
- Asking to join never signs anyone up, or mails them a code.
- Ending someone's invitations changes nobody's fits.

Of a member's own fits (src/fits.stet):
- A report is accepted exactly when its model is listed, they've chosen a scale, they have no fit in it yet, and they have fewer than 300. It's saved with the number and the scale that they gave.
- A change that's accepted saves the number and the scale that they chose.
- Choosing a scale gives it to each of their fits that has none. It changes no number, and no scale that a fit already has.
- Correcting a model or its label changes no fit's number or scale (src/models.stet). A new label can still change the UK size that a fit counts at.
- Reporting, changing or removing a fit leaves every other fit alone.
- Marking a best fit is accepted exactly when they have that pair, and otherwise changes nothing. Marking or clearing one changes none of the club's data but their own mark.
- Clearing a pair's mark, or removing the pair, leaves it unmarked, and leaves a mark on any other pair. Reporting or changing a fit, or choosing a scale, changes no mark.
- My shoes is sent all of their fits and their own mark, and no others.

Of the overview, which is what the server sends a member for Find my size and Models (src/network.stet, and what it calls):
- It has every listed model, with its number of runners. Every saved fit counts, apart from those of accounts that are recorded as disabled.
- Two models have one link if somebody has worn both, and otherwise none. Each such member counts once.
- Each fit counts at its UK size, by its own model's label, even below 1. If that isn't set, US men's is taken as 1 above UK, and US women's as 2. A fit with no scale counts as UK.
- Entering the same size in another scale changes no link (src/proofs/scales.stet).
- A link's difference is the median of its members', with a quarter size rounded toward zero, and reads the same from either end.
- A suggestion follows real links from a pair that the member owns. No chain from any of their pairs is shorter. The search for it always ends.
- Among the shortest chains, those from their best fit come first. Then the one with the most runners behind its weakest link wins. So a shorter chain from another pair beats their best fit.
- Each step of a chain gives its model, its difference, and how many runners reported each difference. Its UK size is the member's own plus the differences so far.
- The suggested size is the last step's, converted to each scale by that model's label. A size is left out only where it's outside 1 to 18.
- A model gets a chain exactly when links lead to it from one of their pairs, and they haven't reported on it.
- If all the runners agree on how each model runs, every chain adds up to the true difference.
- All that it tells of other people's fits is how many have worn each model, and which differences were reported for each pair. Their sizes, scales and marks, and who has worn what, make no other difference to it (src/privacy.stet).

The compiler also checks these, mostly from lists in src/main.stet:
- Only five functions can read a saved size, scale or mark. But any of the server's code can test a guess at one, or see who has worn which model. So this alone doesn't keep them secret.
- The listed ways of adding an account are only used to invite someone, or to add the admin in the settings.
- An account is only removed by withdrawing its invitation, which Stet refuses once it's been accepted.
- No change skips a rule's proof.

### Where the proofs stop
- They take Stet's store on trust, and its sign-in to say who is calling, and with what role. They end at the value that a query returns, before it's encoded and drawn.
- They count accounts, and one person can have several.
- They cover the suggested size and its chain, but not its warning, or how large or small a model is said to run.
- They're about calls that return. That the overview doesn't panic or run out of memory is only tested.
- The proof of secrecy is about one overview, and not about timing or what can be worked out from several. A clubmate who knows your shoes may guess that a link is yours. A moderator can find out, by seeing what changes when they disable you. Neither is sent your sizes, but if they know one, your differences give them the rest.

## What's checked at run time, and tested
- No model is listed twice. Which titles count as the same is only tested.
- Only a moderator or an admin sets someone else's name.
- Whoever a waiting invitation belongs to is enabled, and could send it today. Which roles may invite which is only tested.

## What's only tested
- That sending an invitation or changing its role makes it yours, that no invitation ends needlessly, and that an ended one's link is refused.
- That accounts, fits and invitations from when anyone could join still work, and that those fits open with their numbers, and no scale or mark (src/old_club.tests).
- That disabling an account records it as disabled, and that neither a leaver nor a visitor can use the club's routes.
- That only an admin gives out roles, and who may disable whom.
- That a model is saved with the name and the label that its moderator entered.
- That a member can list, change and remove their fits.
- That the same reports give the same chain, when two are equally short and equally strong. So it's also only tested that entering the same size in another scale changes nobody's suggested size.
- How large or small each model is said to run. src/leans.tests tries both rules for that on drawn clubs, and measures how often the map is right.
- That a size has the same kind of warning on the map, in the panel and on Models (src/warnings.tests).
- That no other route tells anyone a member's sizes, scales or mark, or whose a difference is, or tells another member their requests or their email address.
- What happens in races, crashes, lost replies and screens that are out of date.
- All of the page, including the map, the warnings, which scale each size is shown in and which pair says "Best fit".

src/plain_club.tests compares the server with a plain list of fits, and src/plain_people.tests with a plain list of people and invitations. test/large_club.py fills the built server with runners who disagree and mix their scales, and works out every link and several members' suggestions for itself, with and without a best fit.

The network is worked out afresh for each read. With 500 models and 300 members of 15 pairs each, in test/large_club.py, that took about 0.15 s. The work grows as the square of each member's fits.

## Where things are
- src/ is the server. Start at state.stet, access.stet and network.stet. The longer lemmas are in src/proofs/.
- site/ is the page, which starts in site/src/app.stet. share/ is for both.
- NOTES.md has the rules, and what was decided where SPEC.md is silent.

The page uses Stet's look, data table, combobox, dialogs, menus, toasts and icons. It leaves out extra/zoomable, since the map rearranges itself to fit the window at a readable size, and on so tall a picture the zoom buttons were out of sight.

## Putting it online
Stet's pages are experimental, and `stet doc KNOWN.pages` lists their known bugs.

For a hosting service, run `stet release --verify --target x86_64-linux-gnu` and then `stet deploy docker`, which adds a Dockerfile and out/backup. Ship everything in out/, and give it these settings. `stet doc DEPLOY BACKUPS` has the rest.
- HOST=0.0.0.0 serves other machines, and PORT is 8080 by default. HOSTS lists the names that people call it by, separated by commas, such as notes.example.com or a router's nas.lan or nas.fritz.box. The server refuses any other, apart from an address or a local name such as localhost.
- STET_BEHIND_PROXY=https says that a proxy in front of it handles TLS. With no proxy, as on a local network, set it to `none`. Passwords and cookies then travel unencrypted.
- DATA is the folder that it saves in, which has to be on a disk that lasts. After the first start, set DATA_THERE=1, so that it won't start empty if that disk is missing. Back it up with `out/backup --from FOLDER --to NEW_FOLDER`, and never with cp.
- ADMIN_EMAIL and ADMIN_PASSWORD add an admin. Use an address that's yours, since its mail can reset the password. If no admin can sign in, a new address adds another.
- SMTP is the mail relay's HOST:PORT, and SMTP_LOGIN is user:password@HOST if it needs a login. MAIL_FROM is the sender's address, and SITE_URL is where a mail's links lead. Without mail, nobody can be invited.

A release from before there were best fits won't start on this one's data, so take a backup before you upgrade from it.
