# Notes

## Open questions
None.

## Rules that always hold

### Who may do what
Nobody sees or does more than this table says.

| Who | Sees | Does |
|-|-|-|
| A visitor | The sign-in form | Joins, with a code that's mailed to them |
| Someone who has joined but has no team | That they're waiting, and nothing of the newspaper's | Changes their name and password |
| Advertising, Audience and Editorial | Every page, script, request and comment | Request scripts, comment, and cancel, withdraw or offer their own team's |
| An engineer | The same, and people's email addresses | The same for Engineering. Keeps the catalog, the kinds of page and their limits, approves and declines, even their own requests, takes off any script, and invites non-engineers, puts them on a team or disables them |
| A lead engineer | The same as an engineer | The same as an engineer, and makes, demotes or disables engineers and other leads |

### Weight and limits
1. A page's weight is the size of its scripts, plus the size of each helper that they need, once. So a request adds only the helpers that are new to the page, and a withdrawal or a trade frees a helper only when no script that's then on the page needs it.
2. Every approval leaves its page within its limit, or exactly at it. That holds for a trade, for each approval of "Approve all" in its turn, on a page that began over, and whatever happens at the same moment.
3. Only an engineer's confirmed edit to the catalog can put a page over its limit, or further over. A limit is never lowered to less than its page's weight.

### Requests
4. A page loads exactly the scripts whose requests are approved and not withdrawn. Each has one sponsor there, which is the team that asked.
5. Nobody makes a request or a comment from another person's account, or for another team.
6. A request is decided once, and what it asks for never changes. A second press, or a lost reply, never approves or records anything twice.
7. Nothing that's in use is deleted: a helper that a script needs, or a script or page with a waiting or approved request.
8. Comments and a page's history are never rewritten.

### Offers and approvals
9. Only a script's sponsor offers it, to a request that's waiting for the same page, and once to each. Only that team takes the offer back.
10. An offer ends when its request stops waiting, or its script leaves the page in any way. It never revives.
11. An approval happens whole or not at all, and takes off only scripts that their sponsors are offering to that very request. It takes off all that the requesting team has offered, and another team's only if it's needed: leaving just that script on would put the page over.
12. "Approve all" approves only requests that its confirmation listed, oldest first, and each on the page as the one before it left it. None adds more or frees less than was listed, and a trade takes off just the scripts that were listed for it.

### People and names
13. Nobody changes their own role.
14. Demoting or disabling someone cancels every invitation of theirs that hasn't been accepted. An invitation is from whoever sent it last.
15. No person, script, helper or kind of page is given a name that's blank, or has any of U+202A to U+202E or U+2066 to U+2069, which change the direction of text. Two scripts, two helpers or two kinds of page aren't given the same name, whatever its capitals, the spacing between its words or any invisible characters. U+2800 counts as a space. A name is only judged when it's new or changed, or typed in an invitation, so a row with an older one can still be edited.

### Forms and figures
16. No form silently drops a helper that was typed. Text that's left under "Helpers it needs" stops the save, unless it's only spaces. The form stays as it was typed, and says there to pick a helper or clear the text. While the list shows a match, Enter picks that.
17. The request form sends only the pages and offers that were chosen for its script. Choosing a different script drops the offers, and keeps the ticks of the pages that can take the new one. Picking the same script again keeps both. A page that has been shown unticked, for any reason, stays so until it's ticked.
18. An outcome in "What would make room" is what withdrawing those scripts and approving the desk's proposal really leaves. So it counts the requesting team's offers, and other teams' only where the proposal would still use them, and the screen says which. The bar for scripts that are ticked together, and "It would bring back", go by the same.

## Other rules that a user would notice

### The catalog and the pages
- A helper can't need another helper. List both on the script.
- Sizes and limits are in kB, to one decimal place, and up to 100,000. A limit may be 0, for a page that takes no scripts.
- An edit that would leave a page both heavier and over its limit is stopped, and the stop names each such page and how far over it would be. If those have changed by the time that the engineer confirms, and there's still such a page, it's stopped again.
- When a page is over, nothing comes off it by itself. Its scripts can be withdrawn, and its limit raised or left alone, even if it stays over. A request there can still be made, and its shortfall includes the excess.
- A page's room is highlighted once a tenth of its limit is left, or less. A page that's over says so wherever its room is shown, as "30 kB over", and its bar shows the excess.

### Requests
- Asking for several pages at once makes a request for each, and each is decided by itself.
- A waiting request reserves no room.
- A request's "needed by" date is only a reminder. It's refused if that day is over in every time zone.
- Declining takes a reason, and so does taking off another team's script. Everyone sees it. A team that's declined, or has withdrawn a script, can ask again.
- A single approval or a withdrawal is stopped once if someone else has changed the amount that it adds or frees, while its confirmation or that request's own screen was open. For a trade, that's its net change. An approval is also stopped if an offer that it would use has ended, even if that script has been offered again, or if the scripts coming off aren't those that were shown. What a person does on the same screen never stops them.
- Old requests stay when their script or page is deleted, under the names that they were made with.
- A search of the decided requests is refused if it's over 1,000 bytes.
- No mail is sent about requests.

### Offers and trades
- A script can be offered to several requests, even to one that already fits. It stays on the page and counts in full, and the page's list of scripts links it to those requests.
- An offer is its team's, and outlasts whoever made it.
- The form that makes a request can offer the team's scripts as replacements, page by page. If one is refused, no request is made for any page. One that leaves its page while the form is open stays on the form until it's taken back.
- For a request that fits alone, "What would make room" lists only the reader's team's scripts.
- The desk proposes a trade. It starts with all the offers, and goes through other teams' from newest to oldest, dropping each that isn't needed. If all together aren't enough, it shows them all, and the remaining shortfall. The engineer may choose differently among other teams' offers, and a choice with a script that isn't needed is refused, naming it.
- Everyone sees a request's offers and their teams, and beside what it adds alone, the trade's net change and the room left. A negative change reads "Frees 10 kB".
- A request that fits with its offers is ready for an engineer. Lists mark one whose proposal takes scripts off as a trade, with its net change.
- A request's thread records each offer and each taking back, under the script's name at the time. It has no entry for an offer that ends in another way.
- A script that comes off in a trade counts as withdrawn, with no reason. Its thread has an entry by the approving engineer, which links to the request that it made way for. The page's history gets one line, naming what went on and what came off.

### Approving all
- On Requests, engineers get "Approve all 3" when two requests or more are ready. Its confirmation lists each with what it adds or frees by itself, and what the desk's proposal takes off. That list doesn't change while it's open.
- A listed request is skipped if it has been canceled or decided, if a listed offer has ended, or if approving it would now break rule 2, 11 or 12. An earlier approval in the same list can be the cause. The others go through, and are saved together, each with its own thread entries and line of history.
- Afterward the screen says "Approved 2 of 3", and links to each request that was skipped, with why. That stays until it's dismissed, the next confirmation replaces it, or the screen is left.

### The first screen
- It tells engineers, and each team with a script there, of a page that's over, with a link to it.
- It tells a team of another team's request that doesn't fit with its offers, if one of its scripts would be enough together with those, and suggests offering it.
- It shows three of those notices at most: first the pages that are over, in the order of their cards, and then requests, oldest first. "Show 4 more" reveals the rest, until "Show fewer" is pressed or the screen is left.
- It shows the five of the team's requests that were last decided, canceled or withdrawn.

### People
- A thread or a history shows the team that each author was on at the time, and shows engineers their address even once they're disabled. Lines of history that an earlier release saved show no team.
- Canceling an invitation ends its link, and whoever then joins with that address has no team. Inviting someone again replaces their link and their role.
