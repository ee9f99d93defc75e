# Notes

## Open questions
None.

## Rules that always hold
Who may see and do what:

- Nobody gets a new account without an invitation, apart from the admin named in the server's settings. A request to join is refused, and sends no mail.
- A visitor can sign in, is told to ask a moderator for an invitation, and sees nothing of the club.
- A member sees the models, their labels, the differences between them, and their own fits and suggestions.
- Only a moderator lists, corrects or removes a model, or sets its label. Moderators also invite and disable members.
- An admin is a moderator who also gives out roles.
- Nobody changes another person's fits, scale or best fit, not even a moderator or an admin.
- Nobody is shown another person's sizes, scales or best fit, or who is behind a difference. That promises only what's shown, and README.md says what may still be worked out.

Invitations:

- Whoever a waiting invitation belongs to is enabled, and could send it today. So disabling someone ends all of theirs, and demoting them ends those that they could no longer send.
- Ending an invitation never removes an account that has been accepted, and never changes anyone's fits.

Models and fits:

- No model is listed twice, whatever its capitals or spacing.
- A member has at most one fit in a model, and it's always in a model that's listed. So a model can't be removed while anyone has a fit in it, even a disabled account.
- Nobody adds or changes a fit until they've chosen their scale: UK, US men's or US women's.
- A fit keeps the number and the scale in which it was entered, whatever happens to its model's label or its member's choice of scale. One from before there were scales has none, and counts as UK until its member's first choice gives it one.
- Nobody adds a fit once they have 300, since each two of them make a link for everyone. They can still change and remove theirs.

Links:

- Two models are linked when, and only when, a member who isn't disabled has a fit in both. One runner is enough, and each counts once for any pair of models.
- A link's difference is the median of those members' differences, in UK half sizes. With an even number, that's halfway between the middle two, and a quarter size is rounded toward no difference, so a link reads the same from either end.
- Each fit is converted by its own model's label as that is now, and counts even if it comes to less than UK 1. So entering the same size in another scale changes no link and nobody's suggested size.

The map's two rules:

1. If all the runners but one agree on how the models compare, any two models that three or more of those runners have both worn are drawn as far apart as they say. That's so whatever the odd one reports, and however many pairs they have.
2. Where two parts of the map meet at just one model, no report within one part changes how far apart the other's models are drawn.

Best fits:

- A member can mark at most one pair as their best fit, and it's always a pair that they have. Removing the pair clears the mark, and reporting that model again doesn't bring it back.
- A mark changes no fit, no link, and nothing that anyone else is sent.

Suggestions:

- A suggestion starts from a pair that the member owns, and shows each comparison on the way.
- Of all the chains from their pairs, the one with the fewest links wins. Among equally short ones, those from their best fit come first, and then the one with the most runners behind its weakest link. No pair is preferred for any other reason. If there's still a tie, the same reports always give the same chain.
- The suggested size is their UK size in that pair, plus the differences along the chain, converted by the suggested model's label.
- Nobody is suggested a size that doesn't exist, a size in a model that no chain reaches, or one in a model that they've reported on.
- A size has the same kind of warning wherever it's shown.

## Other rules
Invitations and accounts:

- A waiting invitation belongs to whoever last sent it or changed its role. Giving it the role that it already has, disabling or enabling it, and "Forgot your password?" don't change whose it is. It's waiting until it's accepted, even if it's disabled or its link has expired. One from before senders were recorded belongs to nobody, until it's sent again or its role is changed.
- An invitation that has ended is as if deleted. Its link is refused, it leaves People, and the address can be invited afresh. Nothing revives it, not even enabling or promoting its sender.
- A disabled account's fits are kept, and count again once it's enabled. Disabling is the remedy for made-up fits.

Models and requests:

- Characters that don't show, such as a zero-width space, are dropped from a brand or a model's name as it's entered.
- A model's label says how far its US men's and US women's sizes are above its UK size, each from 0 to 3 in halves. Until a moderator sets it, it's +1 and +2, and says "assumed". A moderator can also take it back to assumed.
- A moderator can correct a worn model's name, even to another shoe's, and the fits go with it.
- The refusal to remove a worn model is in the same words whoever's fit it is, and says that disabled accounts' fits keep a model listed.
- A member can ask for a model that isn't listed, and have up to ten requests at a time. Only they and the moderators see a request. It has no label, and one that's sent with it is dropped.
- Listing a model, or correcting another to its name, clears every request for it, even one that was declined. Otherwise a declined request stays until its asker removes it.

Sizes and scales:

- Sizes run from 1 to 18 in halves, in each scale. One that's outside that range in one scale is a dash there, and is still given in the others. That goes for a member's own pairs and a chain's UK sizes too. A member is given a size in a model, and the club "can size" them in it, if any scale that they're shown has one.
- A suggestion is shown large in the member's scale, with the other two beside it. The map's cards and the sizes on Models are in the member's scale, and links and chains are in UK. A pair of their own that they pick is shown large as it was entered.
- For a member whose scale is UK, the line above the map reads "All sizes and differences are in UK."
- A member who hasn't chosen a scale sees bare numbers, with no conversions, and can still remove a fit or mark one.

Best fits:

- A member marks their best fit on My shoes, and nobody has one at first. Marking a model that isn't among their shoes is refused, and leaves any mark where it was. Changing a pair's number or scale keeps its mark.
- Clearing a mark clears just that pair's, so a screen that's out of date doesn't clear one that has since moved.
- The pair says "Best fit" on My shoes, and at the head of a chain that starts from it. A chain that starts from another pair says that none as short leads from their best fit.

Warnings:

- A suggestion has a warning if the map disagrees with its chain, or else if one of its links rests on a single runner. The first has a yellow triangle, and the second a gray disc with a 1. An assumed label isn't a warning.
- The model's card has that icon, and a screen reader is told which it is. Models has it too, with a few words that say why, and which way the club points.
- A pair of their own has no warning, and nor has a model in which they're given no size. If that's because it would be outside 1 to 18, the panel still has the warning about its chain.

The map:

- "Runs large" and "runs small" are measured from the middle model of those that are linked together, using all of their reports. If the middle falls on a quarter size, it's rounded toward the model whose links have the most reports. Separate groups can't be compared.
- Links on which three or more runners report exactly the median are settled first, among themselves, and no other report moves them.
- With over 20 links, the map draws only each model's best two, and labels only those that several runners share. Pointing at a model shows all of its links, and picking one lists them.
- A lit chain is drawn over any card that's in its way. The cards that it joins are outlined, with a dot where each link ends.
