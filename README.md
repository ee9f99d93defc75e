# My Size in That

This is a web app, written in Stet, that tells the members of one running club what size to buy in a shoe that they haven't worn.

Members report the size that fits them in each shoe that they've owned. Anyone who has worn two models links them by a size difference, and the app draws those links as a map of what runs large or small. Pick a shoe, and it suggests your size, with the chain of comparisons that leads there from a pair of yours. It warns you if the club's other comparisons contradict that size, or if it rests on a single runner. You can also mark one pair as your best fit, to be preferred as a starting point.

Sizes are entered as they're printed on the shoe, in UK, US men's or US women's, and each member chooses the scale that they see. Each model's label says how it converts. Moderators list the models, set their labels and invite people, since nobody can join by themselves. Admins also appoint moderators, and can demote or disable each other.

## Try it
With Stet installed, run this in the project's folder. It starts an empty club, and prints any mail in place of sending it.

    DATA=tmp/example ADMIN_EMAIL=admin@example.com ADMIN_PASSWORD=try-the-club stet run

1. Once it prints `ready 8080`, open http://127.0.0.1:8080. Sign in as `admin@example.com`, with the password `try-the-club`.
2. On Models, press "List a model". Enter the brand `Brooks` and the model `Ghost`, and press "List it". List the `Nike` `Pegasus` in the same way.
3. On My shoes, choose UK and press "Use this scale". Under "Add a pair", search for the Ghost, choose 9 and press "Add to my shoes". Add the Pegasus in 9½. The club now has its first link.
4. On People, enter the name `Ann` and the email `ann@example.com`, and press "Invite". Her mail appears in the terminal, with a link that begins `http://127.0.0.1:8080/reset#`.
5. Open that link, enter the password `anns-first-shoes` and press "Set password". Press "Sign in with it", which signs the admin out, and sign in as `ann@example.com`.
6. On My shoes, choose UK for Ann, and add the Ghost in 7.
7. On Find my size, search for the Pegasus. Ann is told **UK 7½**, with "Go up ½, from 1 runner" and a warning that the link rests on just one runner.

Press Ctrl-C to stop the server, and delete tmp/example to start again.

## What a club can rely on
The promises in this section are proved, so they hold for every club and not just for those that were tested. `stet prove` checks them against the code.

**A suggested size follows from the club's reports.** A member is given a chain to a model exactly when they haven't reported on it, and links lead there from one of their pairs. No chain from any of their pairs has fewer links. Among the shortest, those from their best fit come first, and then the one with the most runners behind its weakest link. The size is their own plus the differences on the way, converted to each scale by the model's label, and it's left out only where it's outside 1 to 18. Each step gives its model, its difference, the UK size so far and how many runners reported each difference. If all the runners agree on how each model runs, every chain adds up to the true difference. The search for a chain always ends. (See src/network.stet, suggestions.stet and chains.stet.)

**Each account counts once in a link.** The overview, which is what the server sends for Find my size and Models, has every listed model with its number of runners. Every saved fit counts, apart from those of accounts that are recorded as disabled. Two models have one link if somebody has worn both, and otherwise none. Its difference is the median of those members', with a quarter size rounded toward zero, and it reads the same from either end. (See src/links.stet.)

**The scale in which a size was entered changes no link.** Each fit counts at its UK size by its own model's label, even below 1. If the label isn't set, US men's is taken as 1 above UK, and US women's as 2. A fit with no scale counts as UK. (See src/proofs/scales.stet.)

**The overview has nobody else's sizes.** All that it tells of other people's fits is how many have worn each model, and which differences were reported for each pair. Their sizes, scales and best fits, and who has worn what, make no other difference to it. My shoes is sent all of a member's own fits and their own best fit, and no others. (See src/privacy.stet.)

**Only you can change your fits.** Nobody adds, changes or removes another person's fit, chooses their scale, or sets or clears their best fit. Correcting a model or its label changes no fit's number or scale, though a new label can change the UK size that a fit counts at. Ending someone's invitations changes nobody's fits. (See src/state.stet.)

**A fit is saved as it was entered.** A report is accepted exactly when its model is listed, and the member has chosen a scale, has no fit in that model yet, and has fewer than 300. A report or a change that's accepted saves the number and the scale that they gave. Reporting, changing or removing a fit leaves every other fit alone. Choosing a scale gives it to each of their fits that has none, and changes no number, and no scale that a fit already has. No route adds or changes a fit before its member has a scale, or adds one that takes them over 300. (See src/fits.stet.)

**A best fit is always a pair that you have.** A member has at most one. Marking a pair is accepted exactly when they have it, and marking or clearing changes none of the club's data but their own mark. Clearing a pair's mark, or removing the pair, leaves it unmarked, and leaves a mark on any other pair. Reporting or changing a fit, or choosing a scale, changes no mark. (See src/fits.stet.)

**Moderators keep the list of models.** Only a moderator or an admin changes the models, their labels, or whose fits count. Every fit is in a listed model, so a model that has fits isn't removed. A request for a model is in its asker's name, and only they, a moderator or an admin can change it. What it asks for never changes, and has no label. (See src/state.stet.)

**Nobody joins just by asking.** A request to join is always refused. Nobody puts an invitation in someone else's name, and only a moderator or an admin puts one in their own. (See src/account.stet and state.stet.)

The rules in src/state.stet are also checked as each change is made. The compiler checks four more things, mostly from lists in src/main.stet:
- The listed ways of adding an account are only used to invite someone, or to add the admin in the settings.
- An account is only removed by withdrawing its invitation, which Stet refuses once it's been accepted.
- Only five functions can read a saved size, scale or best fit. But any of the server's code can test a guess at one, or see who has worn which model. So this alone doesn't keep them secret.
- No change skips a rule's proof.

### Where the proofs stop
- They take Stet's store on trust, and its sign-in to say who is calling, and with what role. They end at the value that a query returns, before it's encoded and drawn.
- They count accounts, and one person can have several.
- They cover the suggested size and its chain, but not its warning, or how large or small a model is said to run.
- They're about calls that return. That the overview doesn't panic or run out of memory is only tested.
- The proof of secrecy is about one overview, and not about timing or what can be worked out from several. A clubmate who knows your shoes may guess that a link is yours. A moderator can find out, by seeing what changes when they disable you. Neither is sent your sizes, but if they know one, your differences give them the rest.

## What's checked at run time, and tested
The server refuses any change that would break one of these three rules, but they aren't proved.
- No model is listed twice. Which titles count as the same is only tested.
- Only a moderator or an admin sets someone else's name.
- Whoever a waiting invitation belongs to is enabled, and could send it today. Which roles may invite which is only tested.

## What's only tested
**The page is only tested.** That includes the map, which scale each size is shown in, which pair says "Best fit", and that a size has the same kind of warning on the map, in the panel and on Models (src/warnings.tests). So is how large or small each model is said to run. src/leans.tests tries both rules for that on drawn clubs, and measures how often the map is right.

**Most of what happens to accounts is only tested.** The tests check that only an admin gives out roles, who may disable whom, that disabling an account records it as disabled, and that neither a leaver nor a visitor can use the club's routes. They check that sending an invitation or changing its role makes it yours, that none ends needlessly, that an ended one's link is refused, and that a request to join sends no mail.

**Secrecy outside the overview is only tested.** src/access.tests checks that no other route tells anyone a member's sizes, scales or best fit, or whose a difference is, or tells another member their requests or their email address.

**Ties between chains are only tested.** The same reports give the same chain when two are equally short and equally strong. So it's also only tested that entering the same size in another scale changes nobody's suggested size.

The tests also check that a model is saved with the name and the label that its moderator entered, and that a member can list, change and remove their fits. They try races, crashes, lost replies and screens that are out of date. src/old_club.tests checks that accounts, fits and invitations from when anyone could join still work, and that those fits open with their numbers, and no scale or mark.

src/plain_club.tests compares the server with a plain list of fits, and src/plain_people.tests with a plain list of people and invitations. test/large_club.py fills the built server with runners who disagree and mix their scales, and works out every link and several members' suggestions for itself, with and without a best fit. These three and the spec functions restate the rules on purpose, so keep them apart from the code that they check.

## Limits
- There are no EU sizes.
- How a model runs is often a guess. If all the runners but one agree, two models that three of them have both worn are drawn as far apart as they say. And a report in one part of the map can't bend a part that meets it at just one model. Where those rules don't settle it, the map draws on all of the reports, starting with the links on which three runners agree. A runner with many pairs can then still outweigh a few others, and the triangle, which goes by the map, can be wrong. In drawn clubs with a quarter of the fits ½ off, two models were their true distance apart about two times in three.
- A best fit doesn't outrank a chain with fewer links from another pair.
- A model has one label for all of its sizes, even if its brand converts small and large ones differently.
- A moderator may work out a runner's scale by changing a label, and seeing which links move.
- Fits from before there were scales count as UK until their member chooses a scale. If they weren't UK, they skew the links between models whose labels differ. A suggestion doesn't say when it rests on them.
- It's each account that counts once, so moderators are trusted to invite each person once.
- Disabling someone ends their waiting invitations. A second account of theirs that was already accepted has to be disabled separately.
- An invitation from before senders were recorded shows no "invited by", and outlasts its sender. Delete it on People if it shouldn't.
- Enough very full accounts still overload the map, for everyone. One account with all 300 fits was no trouble, but a request ran out of memory with about 15 such accounts among 1,000 models, and with about 140 among 300 models.

The network is worked out afresh for each read. With 500 models and 300 members of 15 pairs each, in test/large_club.py, that took about 0.15 s. The work grows as the square of each member's fits.

## Working on it
- src/ is the server. Start at state.stet, access.stet and network.stet. The longer lemmas are in src/proofs/, and the tests' shared helpers are in src/helpers/.
- site/ is the page, which starts in site/src/app.stet. share/ is for both.
- NOTES.md has the rules, and what was decided where SPEC.md is silent.

This runs every proof and test. It needs Node 22.15, Chromium and Python 3.9, or later.

    stet prove --thorough && stet test --thorough --scripts

To see your edits as you make them, add `--watch` to the command in "Try it". The page is then at http://127.0.0.1:8081, so change 8080 to 8081 in any mailed link.

The page uses Stet's look, data table, combobox, dialogs, menus, toasts and icons. It leaves out extra/zoomable, since the map rearranges itself to fit the window at a readable size, and on so tall a picture the zoom buttons were out of sight.

## Putting it online
Stet's pages are experimental, and `stet doc KNOWN.pages` lists their known bugs.

For a hosting service, run `stet release --verify --target x86_64-linux-gnu` and then `stet deploy docker`, which adds a Dockerfile and out/backup. Ship everything in out/, and give it these settings. `stet doc DEPLOY BACKUPS` has the rest.
- HOST=0.0.0.0 serves other machines, and PORT is 8080 by default. HOSTS lists the names that people call it by, separated by commas, such as notes.example.com or a router's nas.lan or nas.fritz.box. The server refuses any other, apart from an address or a local name such as localhost.
- STET_BEHIND_PROXY=https says that a proxy in front of it handles TLS. With no proxy, as on a local network, set it to `none`. Passwords and cookies then travel unencrypted.
- DATA is the folder that it saves in, which has to be on a disk that lasts. After the first start, set DATA_THERE=1, so that it won't start empty if that disk is missing. Back it up with `out/backup --from FOLDER --to NEW_FOLDER`, and never with cp.
- ADMIN_EMAIL and ADMIN_PASSWORD add an admin. Use an address that's yours, since its mail can reset the password. If no admin can sign in, a new address adds another.
- SMTP is the mail relay's HOST:PORT, and SMTP_LOGIN is user:password@HOST if it needs a login. MAIL_FROM is the sender's address, and SITE_URL is where a mail's links lead. Without mail, nobody can be invited.

A release from before there were best fits won't start on this one's data, so take a backup before you upgrade from it.
