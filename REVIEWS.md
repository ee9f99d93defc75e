# Reviews

## 2027-01-08, at commit 4688e1d
One bug, in how the map says that a model runs. I found no suggested size that breaks the rules in NOTES.md, no lost data, and no way to read or change another member's fits or mark.

Sizes here are UK, and labels are assumed, unless it says otherwise.

### Bug: one runner outweighs eight on the map, and a shoe that runs small is said to run large
**Input.** List the Ghost, Clifton, Pegasus, Vomero and Boston. Members report:

| Runners | Their fits |
|-|-|
| 10 | Ghost 9, Clifton 9 |
| 10 | Ghost 9, Boston 9 |
| 8 | Clifton 9, Pegasus 9½ |
| 8 | Pegasus 9½, Vomero 9½ |
| Ann | Clifton 9 |

The Pegasus and the Vomero both read "Runs ½ small". Zed then reports Ghost 10 and Pegasus 8½, and they rightly still do. Last, Zed reports Vomero 8½.

**Right answer.** Both still read "Runs ½ small", and Ann is told 9½ in the Pegasus with no warning. NOTES.md says that how models run is measured using all of their reports. All eight runners who compared the Clifton with the Pegasus went up, and only Zed's fits suggest otherwise. His new fit even agrees with everyone that the Vomero is like the Pegasus.

**What it did.** Both read "Runs 1½ large" on the map, in the panel and on Models, which is Zed's answer alone, and two sizes from everyone else's. Ann is still told 9½, "Go up ½, from 8 runners", but now with "The club's other comparisons point to a smaller size". Her Pegasus and Vomero cards are marked as doubtful. Nothing beside "Runs 1½ large" says that it rests on one runner.

It happens with 6, 6, 4 and 5 runners in those rows too.

### For the owner to decide
README.md or NOTES.md names each of these, so I don't count them as bugs. I saw each one happen.

1. **Should a best fit win over a shorter chain?** This is the open question in NOTES.md, and it can bring back the mistake that the ticket was about.
   - Ann has Ghost 8, which she has marked, and a roomy Clifton 8½. Two runners have Ghost 9 and Pegasus 9½, and two have Pegasus 7 and Boston 8. She's told 9½ in the Boston.
   - Two more report Clifton 7 and Boston 8½. Now she's told 10, from the Clifton. There's no warning, and her card isn't marked. Only a small line under the chain says that it isn't from her best fit.
   - It's common. In a random club of 40 models and 40 members, each with four pairs and a mark, 706 of 1,400 suggestions started from another pair.
   - Always starting from the best fit would take no suggestion away, since a member's own pairs are always linked to each other.
2. **Is it acceptable that a few very full accounts take the map from everyone?** In a club of 1,000 models and 500 members with 20 pairs each, the eleventh account with 300 fits made the overview fail with 507. Find my size and Models both need it. Disabling that account brought it back.
3. **Should My shoes say that a moderator can work out a runner's scale?** Ann alone linked two models, in US women's. Raising one model's women's label by ½ moved their link by ½, which gives her scale away. My shoes warns only about differences.
4. **Should invitations from before senders were recorded be ended?** On the old data, Lee's invitation to Bo was still waiting after Lee was disabled.

### What else I tried
All on the built server, by HTTP and in Chromium.
- **Best fits:** marking, marking twice, a restart, changing the pair, removing it while the mark moved, marking models that aren't theirs, and old data. Another member's overview stayed the same, and their open tab was sent nothing.
- **Accounts:** a stranger's calls, a moderator against an admin's invitation, an invitee who is disabled, odd addresses, two admins removing each other at once, and restarts with another ADMIN_EMAIL.
- **Limits and storage:** a repeated call, races at the tenth request and the 300th fit, a kill during reports, and a data file cut short, which it refuses to open.
- **Text and screens:** capitals, spacing, accents, HTML and right-to-left text in titles, a size below UK 1, a model removed under an open dialog, and a phone's width. "Gel-Kayano 30" can be listed again with a space or a non-breaking hyphen, which NOTES.md allows.
- **Size:** with 1,000 models and 500 members of 20 pairs, an overview took 0.3 s and was 8 MB before compression. The map appeared in 2.5 s.
