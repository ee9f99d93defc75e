# Notes

## Open questions
None.

## Rules that always hold
Who may see and do what:

- Nobody gets a new account without an invitation, apart from the admin named in the server's settings.
- A visitor can sign in, is told to ask a moderator for an invitation, and sees nothing of the club.
- A member sees the models, their labels, the differences between them, and their own fits and suggestions.
- Only a moderator lists, corrects or removes a model, or sets its label. Moderators also invite and disable members.
- An admin is a moderator who also gives out roles.
- Nobody adds, changes or removes another person's fit, not even a moderator or an admin. Correcting a label changes no fit's number or scale.
- Nobody chooses another person's scale.
- Only its own member sets, clears or is shown the mark on a best fit.
- Nobody is shown another person's sizes or scales, or who is behind a difference. That promises only what's shown. A moderator who compares the map before and after disabling someone, or a clubmate who knows their shoes, may work out which models and differences are theirs. One known size then gives the rest. A moderator may also work out a runner's scale by changing a label.

Invitations:

- Whoever a waiting invitation belongs to is enabled, and could send it today. So disabling someone ends all of theirs, and demoting them ends those that they could no longer send.
- Ending an invitation never removes an account that has been accepted, and never changes anyone's fits.

Fits and links:

- A member has at most one fit in a model, and it's always in a model that's listed.
- Nobody adds or changes a fit until they've chosen their scale: UK, US men's or US women's.
- A fit keeps the number and the scale in which it was entered. One from before there were scales has none, and counts as UK until its member's first choice gives it one. Later choices change no fit.
- Nobody adds a fit once they have 300, since each two of them make a link for everyone. They can still change and remove theirs.
- No model is listed twice, whatever its capitals or spacing.
- Two models are linked when, and only when, a member who isn't disabled has a fit in both.
- Each member counts once for any pair of models.
- A link's difference is the median of those members' differences, in UK half sizes. Each fit is converted by its own model's label as that is now, and counts even if it comes to less than UK 1.
- Entering the same size in another scale, by its model's label, changes no link and nobody's suggested size.

How models run:

- If all the runners but one agree on how the models compare, any two models that three or more of those runners have both worn are drawn as far apart as they say. That's so whatever the odd one reports, and however many pairs they have.
- Where two parts of the map meet at just one model, no report within one part changes how far apart the other's models are drawn.

Best fits:

- A member has at most one best fit, and it's always a pair that they have.
- A mark changes no fit, no link, and nothing that anyone else is sent.
- For a member with no mark, no pair is preferred to another.

Suggestions:

- A suggestion starts from a pair that the member owns, and shows each comparison on the way.
- No chain from any of their pairs has fewer links than the one that's followed.
- If one of those shortest chains starts from their best fit, so does the suggestion, even if more runners are behind a chain from another pair.
- The suggested size is their UK size in that pair, plus the differences along the chain, converted by the suggested model's label.
- A model that no chain reaches gets no suggestion.
- A size has the same kind of warning wherever it's shown.
- Nobody is suggested a size that doesn't exist, or a size for a model that they've reported on.

## Other rules
- A waiting invitation belongs to whoever last sent it or changed its role. Giving it the role that it already has, disabling or enabling it, and "Forgot your password?" don't change whose it is. It's waiting until it's accepted, even if it's disabled or its link has expired.
- An invitation that has ended is as if deleted. Its link is refused, it leaves People, and the address can be invited afresh. Nothing revives it, not even enabling or promoting its sender.
- An invitation that was saved before senders were recorded belongs to nobody, until it's sent again or its role is changed.
- A member can ask for a model that isn't listed, and have up to ten requests at a time. Only they and the moderators see a request.
- Characters that don't show, such as a zero-width space, are dropped from a brand or a model's name as it's entered.
- Listing a model clears every request for it. A declined request stays until its asker removes it.
- "Runs large" and "runs small" are measured from the middle model of those that are linked together, using all of their reports. Links on which three or more runners report exactly the median are settled first, among themselves, and no other report moves them. Separate groups can't be compared.
- A suggestion comes with a warning if that overall picture disagrees with its chain, or if one of its links rests on a single runner. Its card on the map has a yellow triangle for the first, and a gray disc with a 1 for the second. Where both apply, it has just the triangle. A screen reader is told which it is. Its size on Models has the same sign, with a few words that say why, and which way the club points. An assumed label isn't such a warning.
- A pair of their own has neither sign, and nor has a model in which they're given no size. If that's because it would be outside 1 to 18, the panel still has the warning for its chain.
- A model's label says how far its US men's and US women's sizes are above its UK size, each from 0 to 3 in halves. Until a moderator sets it, it's +1 and +2, marked "assumed". A moderator can also take it back to assumed.
- A request for a model has no label. One that's sent with it is dropped.
- A member who hasn't chosen a scale sees bare numbers, with no conversions, and can still remove a fit.
- A member marks their best fit on My shoes, and needs no scale to. Nobody has one at first. Marking a model that isn't among their shoes is refused, and leaves any mark where it was.
- Changing a pair's number or scale keeps its mark. Removing the pair clears it, and reporting that model again doesn't bring it back.
- Clearing a mark clears just that pair's, so a screen that's out of date doesn't clear one that has since moved.
- The pair says "Best fit" on My shoes, and at the head of a chain that starts from it. A chain that starts from another pair says that none as short leads from their best fit.
- A suggestion is shown large in the member's scale, with the other two beside it. The map's cards and the sizes on Models are in the member's scale, and links and chains are in UK. A pair of their own that they pick is shown large as it was entered.
- A size that's outside 1 to 18 in one scale is a dash there, and is still given in the others. That goes for a member's own pairs and a chain's UK sizes too. The club "can size you" in a model if any scale has a size.
- For a member whose scale is UK, the line above the map reads "All sizes and differences are in UK."
- With over 20 links, the map draws only each model's best two, and labels only those that several runners share. Pointing at a model shows all of its links, and picking one lists them.
- A lit chain is drawn over any card that's in its way. The cards that it joins are outlined, with a dot where each link ends.

The owner has decided these, and the limit of 300 fits:

- A link is shown even if it has just one runner.
- A disabled account's fits are kept, but don't count until it's enabled again. That's the remedy for made-up fits.
- A model that anyone has a fit in can't be removed. That includes a disabled account's fit, and the refusal says so, in the same words whoever's fit it is.
- A moderator can correct a worn model's name, even to another shoe's, and the fits go with it.
- Sizes run from 1 to 18 in halves, in each scale. EU sizes have a different step, and aren't offered.
- The median of an even number of differences is halfway between the middle two. If that's a quarter size, it's rounded toward no difference, so a link reads the same from either end.
- The fewest links win, as SPEC.md says. A best fit only decides among the shortest chains.
- Of several equally short chains, those from the member's best fit come first, and then the one with the most runners behind its weakest link. If that's a tie too, the same reports always give the same chain.
- Very full accounts, working out a runner's scale, old invitations and fits with no scale stay as the limits that README.md gives.
