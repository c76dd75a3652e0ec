# Notes

## Open questions
None.

## Rules that always hold

### Who may do what
| Who | Sees | Does |
|-|-|-|
| A visitor | The sign-in form | Joins, with a code that's mailed to them |
| Someone who has joined but has no team | That they're waiting | Changes their name and password |
| Advertising, Audience and Editorial | Every page, script, request and comment | Request scripts, comment, and cancel, withdraw or offer their own team's |
| An engineer | The same, and people's email addresses | The same for Engineering. Keeps the catalog, sets limits, approves and declines, takes off any script, and invites non-engineers, puts them on a team or disables them |
| A lead engineer | The same as an engineer | The same as an engineer, and makes, demotes or disables engineers and other leads |

### Weight
1. A page's weight is the size of its scripts plus the size of the helpers that they need. A helper counts once per page.
2. A request adds its script, and only those helpers that the page doesn't load already.
3. Withdrawing a script frees its own size, and a helper's size only when no remaining script needs that helper.
4. No approval leaves a page over its limit, even at the same moment as another approval or an edit. Exactly at the limit is allowed. Only an engineer's confirmed edit to the catalog can put a page over its limit, or further over. A limit is never lowered to less than its page's weight.

### Requests
5. Only engineers change the catalog, the kinds of page and their limits.
6. Only engineers approve or decline requests, and a script gets onto a page in no other way.
7. Nobody makes a request or a comment from another person's account, or for another team.
8. Only a request's team cancels it. Only its sponsor or an engineer takes a script off a page.
9. A request is decided once, and what it asks for never changes.
10. A page loads exactly the scripts whose requests are approved and not withdrawn, and each has one sponsor there.
11. Nothing that's in use is deleted: a helper that a script needs, or a script or page with a waiting or approved request.
12. Comments and a page's history are never rewritten.
13. Someone with no team sees nothing of the newspaper's.

### People
14. Only engineers give someone a role, and only a lead makes an engineer or another lead. Nobody changes their own.
15. Demoting or disabling someone cancels every invitation of theirs that hasn't been accepted. An invitation is from whoever sent it last.
16. Only engineers are sent other people's email addresses.

### Offers
17. Only a script's sponsor offers it, to a request that's waiting for the same page, and once to each. Only that team takes the offer back.
18. An offer ends when its request stops waiting, or its script leaves the page in any way. It never revives.
19. An approval takes off only scripts that their sponsors are offering to that very request. It takes off all that the requesting team has offered, and another team's only if it's needed: leaving just that script on would put the page over.
20. A trade happens whole or not at all, and never leaves its page over its limit, even one that began over, and whatever happens at the same moment.

### Approving all
21. Only an engineer approves all, and that approves only requests that the confirmation listed. None adds more or frees less than was listed, and a trade takes off just the scripts that were listed for it.
22. They're approved oldest first, and each keeps rules 4, 19 and 20 on the page as the one before it left it.
23. A second press, or a lost reply, never approves or records anything twice.

### Forms and figures
24. No form silently drops a helper that was typed, or sends a page or an offer that wasn't chosen for that script.
25. The spare room that an outcome in "What would make room" shows is what withdrawing those scripts and approving the desk's proposal really leaves.

### Names
26. No person, script, helper or kind of page is given a name that's blank, or has any of U+202A to U+202E or U+2066 to U+2069, which change the direction of text. U+2800 counts as a space.

## Other rules that a user would notice
- A script's sponsor is the team that asked for it, so anyone on that team can withdraw it.
- An engineer may take off any script. For another team's they have to give a reason, which everyone sees.
- An engineer may approve a request from Engineering, even their own.
- An account that has been accepted outlasts whoever invited it. So when you remove a lead, check the engineers and leads under People.
- A helper can't need another helper. List both on the script.
- Text that's left under "Helpers it needs" stops the save, unless it's only spaces. The form stays as it was typed, and says there to pick a helper or clear the text. While the list shows a match, Enter picks that, and doesn't save.
- Sizes and limits are in kB, to one decimal place, and up to 100,000. A limit may be 0, for a page that takes no scripts.
- An edit to a script's size or helpers, or to a helper's size, is stopped if it would leave a page both heavier and over its limit. Nothing is saved, and the stop names each such page and how far over it would be. The engineer can confirm it. If those pages or amounts have changed meanwhile, and there's still such a page, it's stopped again. No other change to the catalog needs confirming.
- When a page is over, nothing comes off it by itself. Its scripts can be withdrawn, and its limit raised or left alone, even if it stays over. A request there can still be made, and its shortfall includes the excess. The server starts on such a page.
- A search of the decided requests is refused if it's over 1,000 bytes.
- Asking for several pages at once makes a request for each, and each is decided by itself.
- A request that doesn't fit can still be made. It waits until there's room, and a waiting request reserves none.
- Two scripts, two helpers or two kinds of page can't have the same name, whatever its capitals, the spacing between its words or any invisible characters. U+2800 counts as a space there too.
- A name is only judged when it's new or changed, or typed in an invitation. One that an earlier release saved stays, and the rest of its row can be edited.
- While a script is on a page, or a request for it there is waiting, nobody can ask for it there again.
- A request's "needed by" date is only a reminder. It's refused if that day is over in every time zone.
- Old requests stay when their script or page is deleted, under the names that they were made with.
- A single approval or a withdrawal is stopped once if someone else has changed the amount that it adds or frees, while its confirmation or that request's own screen was open. For a trade, that's its net change. What a person does on the same screen never stops them.
- A script can be offered to several requests, even to one that already fits. It stays on the page and counts in full, and nothing is reserved.
- An offer is its team's, and outlasts whoever made it. Engineers offer only Engineering's scripts.
- The form that makes a request can offer the team's scripts as replacements, page by page. If one is refused, no request is made for any page. One that leaves its page while the form is open stays on the form until it's taken back.
- Choosing a different script on that form drops its offers, and keeps the ticks of the pages that can take the new one. Picking the same script again keeps both. A page that has been shown unticked, for any reason, stays so until it's ticked.
- A request's thread records each offer and each taking back, under the script's name at the time. It has no entry for an offer that ends in another way.
- The desk proposes a trade. It starts with all the offers, and goes through other teams' from newest to oldest, dropping each that isn't needed. If all together aren't enough, it shows them all, and the remaining shortfall. The engineer may choose differently among other teams' offers, and a choice with a script that isn't needed is refused, naming it.
- An approval is stopped if an offer that it would use has ended, even if that script has been offered again, or if the scripts coming off aren't those that were shown.
- A script that comes off in a trade counts as withdrawn, with no reason. Its thread has an entry by the approving engineer, which links to the request that it made way for. The page's history gets one line, naming what went on and what came off.
- Everyone sees a request's offers and their teams, and beside what it adds alone, the trade's net change and the room left. A negative change reads "Frees 10 kB". A helper that the new script needs is never counted as freed.
- A request that fits with its offers is ready for an engineer. Lists mark one whose proposal takes scripts off as a trade, with its net change. A page's list of scripts links each offered one to those requests.
- On Requests, engineers get "Approve all 3" when two requests or more are ready. Its confirmation lists each with what it adds or frees by itself, and what the desk's proposal takes off. That list doesn't change while it's open, so a request that becomes ready later is left alone.
- Each of those approvals has its usual thread entries and line of history, and they're all saved together. One may add less than was listed.
- A listed request is skipped if it has been canceled or decided, if a listed offer has ended, or if it would now add more or free less. It's also skipped if it no longer fits, if its own team has since offered another script, or if another team's listed script is no longer needed. An earlier approval in the same list can be the cause. The others still go through.
- Afterward the screen says "Approved 2 of 3", and links to each request that was skipped, with why. That stays until it's dismissed, the next confirmation replaces it, or the screen is left.
- "What would make room" has the buttons to offer and take back, and says which offers its outcomes count: the requesting team's, and other teams' only where the proposal would still use them after that withdrawal. So do scripts that are ticked together, their bar, and "It would bring back". For a request that fits alone, it lists only the reader's team's scripts.
- Declining takes a reason. A team that's declined, or has withdrawn a script, can ask again.
- The first screen tells engineers, and each team with a script there, of a page that's over, with a link to it.
- The first screen tells a team of another team's request that doesn't fit with its offers, if one of its scripts would be enough together with those, and suggests offering it. It never suggests a replacement for the team's own request. It also shows the team's five latest outcomes. No mail is sent about requests.
- The first screen shows three notices at most: first the pages that are over, in the order of their cards, and then requests, oldest first. "Show 4 more" reveals the rest, until "Show fewer" is pressed or the screen is left.
- People choose their names, and may share one. Threads and histories show today's name, with the team that the author was on at the time. Lines of history that an earlier release saved show no team. Engineers also see each author's email address there, even a disabled author's, and nobody else is sent it.
- Canceling an invitation ends its link, and whoever then joins with that address has no team. Inviting someone again replaces their link and their role.
- A page's room is highlighted once a tenth of its limit is left, or less. A page that's over says so wherever its room is shown, as "30 kB over", and its bar shows the excess.
