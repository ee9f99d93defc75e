# Reviews

The three bugs in these two reviews have since been fixed, and the owner has answered their questions. NOTES.md and README.md say what holds today.

## 2027-01-08, at commit 4688e1d
One bug, in how the map says that a model runs. I found no suggested size that breaks the rules in NOTES.md, no lost data, and no way to read or change another member's fits or mark.

Sizes here are UK, and labels are assumed, unless it says otherwise.

### Bug: one runner outweighs eight on the map, and a shoe that runs small is said to run large
**Input.** List the Ghost, Clifton, Pegasus, Vomero and Boston. Members report:

| Runners | Their fits |
|-|-|
| 10 | Ghost 9, Clifton 9 |
| 10 | Ghost 9, Boston 9 |
| 8 | Clifton 9, Pegasus 9½ |
| 8 | Pegasus 9½, Vomero 9½ |
| Ann | Clifton 9 |

The Pegasus and the Vomero both read "Runs ½ small". Zed then reports Ghost 10 and Pegasus 8½, and they rightly still do. Last, Zed reports Vomero 8½.

**Right answer.** Both still read "Runs ½ small", and Ann is told 9½ in the Pegasus with no warning. NOTES.md says that how models run is measured using all of their reports. All eight runners who compared the Clifton with the Pegasus went up, and only Zed's fits suggest otherwise. His new fit even agrees with everyone that the Vomero is like the Pegasus.

**What it did.** Both read "Runs 1½ large" on the map, in the panel and on Models, which is Zed's answer alone, and two sizes from everyone else's. Ann is still told 9½, "Go up ½, from 8 runners", but now with "The club's other comparisons point to a smaller size". Her Pegasus and Vomero cards are marked as doubtful. Nothing beside "Runs 1½ large" says that it rests on one runner.

It happens with 6, 6, 4 and 5 runners in those rows too.

### For the owner to decide
README.md or NOTES.md names each of these, so I don't count them as bugs. I saw each one happen.

1. **Should a best fit win over a shorter chain?** This is the open question in NOTES.md, and it can bring back the mistake that the ticket was about.
   - Ann has Ghost 8, which she has marked, and a roomy Clifton 8½. Two runners have Ghost 9 and Pegasus 9½, and two have Pegasus 7 and Boston 8. She's told 9½ in the Boston.
   - Two more report Clifton 7 and Boston 8½. Now she's told 10, from the Clifton. There's no warning, and her card isn't marked. Only a small line under the chain says that it isn't from her best fit.
   - It's common. In a random club of 40 models and 40 members, each with four pairs and a mark, 706 of 1,400 suggestions started from another pair.
   - Always starting from the best fit would take no suggestion away, since a member's own pairs are always linked to each other.
2. **Is it acceptable that a few very full accounts take the map from everyone?** In a club of 1,000 models and 500 members with 20 pairs each, the eleventh account with 300 fits made the overview fail with 507. Find my size and Models both need it. Disabling that account brought it back.
3. **Should My shoes say that a moderator can work out a runner's scale?** Ann alone linked two models, in US women's. Raising one model's women's label by ½ moved their link by ½, which gives her scale away. My shoes warns only about differences.
4. **Should invitations from before senders were recorded be ended?** On the old data, Lee's invitation to Bo was still waiting after Lee was disabled.

### What else I tried
All on the built server, by HTTP and in Chromium.
- **Best fits:** marking, marking twice, a restart, changing the pair, removing it while the mark moved, marking models that aren't theirs, and old data. Another member's overview stayed the same, and their open tab was sent nothing.
- **Accounts:** a stranger's calls, a moderator against an admin's invitation, an invitee who is disabled, odd addresses, two admins removing each other at once, and restarts with another ADMIN_EMAIL.
- **Limits and storage:** a repeated call, races at the tenth request and the 300th fit, a kill during reports, and a data file cut short, which it refuses to open.
- **Text and screens:** capitals, spacing, accents, HTML and right-to-left text in titles, a size below UK 1, a model removed under an open dialog, and a phone's width. "Gel-Kayano 30" can be listed again with a space or a non-breaking hyphen, which NOTES.md allows.
- **Size:** with 1,000 models and 500 members of 20 pairs, an overview took 0.3 s and was 8 MB before compression. The map appeared in 2.5 s.

## 2027-01-08, a second review, at commit bf233c9
Two more bugs in how a model is said to run. Each also gives a correct suggestion a false warning. The bug above is still open, and a fix should be tried on all three clubs. I found no wrong suggested size by NOTES.md's rules, no lost data, and no way into another member's fits.

Sizes here are UK, and labels are assumed, unless it says otherwise.

### Bug 1: one fit from a runner with ten pairs outweighs eight runners
**Input.** List the Ghost, the Pegasus and nine other models. Members report:

| Runners | Their fits |
|-|-|
| 8 | Ghost 9, Pegasus 9½ |
| 3, of whom Zed is one | 9 in the Ghost, and in each of the nine others |
| Ann | Ghost 9 |

The Pegasus reads "Runs ½ small". Zed then reports Pegasus 8.

**Right answer.** It still reads "Runs ½ small", and Ann's 9½ has no warning. Eight of the nine people who have worn it went up ½ from the Ghost, and everyone agrees that the Ghost is like the other nine. SPEC.md uses medians, and counts each member once for a pair, so that one odd fit doesn't decide.

**What it did.** The Pegasus reads "Runs 1 large" on the map, in the panel and on Models. That's Zed's answer alone. The same panel says "Go up ½, from 9 runners" and "The median of −1 (1 runner), +½ (8 runners)". Ann is still told 9½, but her card is marked as doubtful, with "The club's other comparisons point to a smaller size". Every one of those other comparisons comes from Zed's one fit.

Unlike the first review's club, it takes just one odd fit, and the eight compared the very same two models.

### Bug 2: a report in one part of the map bends another part by two sizes
**Input.** List the Ghost, Clifton, Pegasus, Vomero and Torin, in that order. Members report:

| Runners | Their fits |
|-|-|
| 3 | Ghost 9, Clifton 9½ |
| 3 | Clifton 9½, Pegasus 9½, Vomero 9½ |
| Zed | Ghost 10, Pegasus 8½ |
| 4 | Ghost 9, Torin 9 |
| Ann | Ghost 9 |

The Ghost and the Torin read "Runs ½ large", and the rest "Typical fit". Ann is told 9½ in the Clifton and the Vomero, with no warning. One more runner then reports Ghost 9 and Torin 9½.

**Right answer.** Nothing changes between the Ghost, Clifton, Pegasus and Vomero. The Torin meets them only at the Ghost, and NOTES.md says "Where two parts of the map meet at just one model, a disagreement in one doesn't bend the other."

**What it did.** The Ghost and the Torin both read "Runs 1½ small". So the map has people going down 1½ from the Ghost to the Clifton, though all three who wore both went up ½. Ann's Clifton and Vomero cards are now marked as doubtful, and the Clifton's panel says "The club's other comparisons point to a smaller size".

It also happens if the last runner agrees with the other four, and reports Torin 9.

### For the owner to decide
I saw each of these happen, but an owner could have wanted them. The four questions above still stand.

1. **Should Models mark a doubtful size, as the map does?** In bug 2's club, before the last runner, Models tells Ann "Try 7½" in the Pegasus, beside "4" runners and "Typical fit". That size is from Zed alone, and six runners' fits point to 9½. The map and the panel warn her, but Models has no sign of it.
2. **Should the map mark fewer cards in a small club?** With 32 models and 30 members of two to four pairs each, all 28 of one member's suggestions were marked as doubtful. The mark then doesn't tell a lone runner's link from one that the club contradicts.
3. **Should a suggestion say when it rests on fits that have no scale?** README.md names this gap. On the old data, Cy and Di have Ghost 9 and Pegasus 9½, and Ann has Ghost 10. Say that all three meant US women's, and that the Pegasus's women's label is +2½. Once Ann has chosen her scale she's told US women's 11, with no warning. It becomes 10½ only when the other two choose theirs.

### What else I tried
On the built server, by HTTP and in Chromium, apart from the expired invitations, which were in scenes.
- **Two people on one thing:** two moderators setting, clearing and renaming over one label, with "Keep mine" and "Use theirs". Also a pair that was replaced while its Remove dialog was open, and double clicks on People, requests and best fits.
- **Sessions:** being demoted or disabled with a tab open, two members in one browser, and other sessions and reset links after a password change.
- **Mail:** a relay that was down across a kill, and refused, deferred and slow addresses among good ones. Also invitations that were withdrawn or sent again while queued, and links just before and after their week. Anyone can end a waiting invitation's link by "Forgot your password?", which replaces its code.
- **Screens:** searching and sorting real model names, Back, odd addresses, and tapping a card on a phone.
- **Size:** with 300 models, 150 members asking at once all had their overview within 0.4 s. Pointing at a much-worn model took 0.1 s, and an overview with a chain of 400 links took 0.2 s.
- **Not tried:** the Dockerfile and out/backup, since `stet deploy docker` needs a tool that wasn't installed.
