# Page Weight Allowance

This is a request desk for the scripts on a newspaper's website. Each kind of page has a size limit, and the desk shows what a new script would really add to it, since a helper that several scripts share only counts once.

Engineers list the scripts and their helpers, and set the limits. Advertising, Audience and Editorial ask for scripts, and an engineer approves each request, or all that are ready at once. The team that asked for a script is its sponsor.

A request that doesn't fit waits, and shows what each script on the page would free. A sponsor can withdraw its script, or offer it, so that it only comes off if that request goes on. An approval that uses offers is called a trade. If a vendor's file outgrows a page, an engineer confirms its real size, and the page is shown as over its limit until someone makes room. [NOTES.md](NOTES.md) has the rules.

## Starting it
    ADMIN_EMAIL=you@example.com ADMIN_PASSWORD=a-long-password stet run

Open http://127.0.0.1:8080, and sign in with that address and password. That account is a lead engineer. Invite the others under People, or let them join and then put them on a team. `stet run` prints the mail that it would send, and saves in the folder data/.

While you edit the code, add `--watch`. The page is then at port 8081, so change 8080 to 8081 in any link that's printed.

## An example
This starts from an empty server. Two scripts share a helper, a third doesn't fit, and an offer lets it on. src/screens/readme.tests takes the same steps, and checks each figure.

1. **Add a page.** Press "Add a kind of page", name it Article, give it a limit of 100, and save.
2. **List the files.** In Catalog, open Helpers, and add React with a size of 40. Open Scripts, and add Comments (25), Poll (10) and Map (45). For Comments and Poll, type React under "Helpers it needs", and pick it from the list.
3. **Invite a colleague.** In People, press "Invite someone", and enter Bo, bo@example.com and the role Audience. Open the link that the server prints in a private window, set a password, and sign in there as Bo.
4. **Ask for a script.** As Bo, press "Request a script", and choose Comments. Article reads "Adds 65 kB", because React comes with it. Tick Article, give a reason, and send the request. In your own window, open it from Requests and press Approve. The screen says "Article now has 35 kB left".
5. **Share the helper.** Ask for Poll as Bo, and approve it, in the same way. This time Article reads "Adds 10 kB", because React is already loaded. Afterward the screen says "Article now has 25 kB left".
6. **Ask for too much.** In your own window, ask for Map on Article. It reads "Adds 45 kB" and "20 kB over". Send it anyway, and Approve is disabled. Under "What would make room on Article", Comments frees 25 kB, which is enough, and Poll frees 10 kB, which isn't. Tick both, and it says "That would free 75 kB: Comments, Poll and React."
7. **Offer a script.** Bo's Pages screen now says "It would fit if your team offered Comments." As Bo, follow that notice's link, and press Offer beside Comments. The request reads "As a trade: Adds 20 kB" and "Fits, 5 kB to spare". Comments is still on the page.
8. **Approve the trade.** In your own window, reload the request, so that you aren't stopped because it has changed, and press Approve. Comments comes off as Map goes on, and the screen says "Article now has 5 kB left". Article weighs 95 kB, which is Poll, React and Map.

## What's proved, and what's only tested
The checks are `stet prove --thorough` and `stet test --thorough --scripts`. They need Node 22.15 or later, Python 3.9 or later and Chromium.

**These are proved for every input:**
- **Weight.** A page weighs the size of each script on it, plus the size of each helper that any of them needs, once. None of those can be missing from the catalog.
- **Adding and freeing.** What a request adds, or a withdrawal frees, is exactly the change in that weight. A helper that's already loaded is never charged, and one is freed exactly when no remaining script needs it.
- **Offering.** A team can offer a script to a request exactly when the request is waiting, the team sponsors that script on its page, and it hasn't offered it to that request already.
- **Approving.** The page gains the new script, and loses just the offered scripts that the approval uses, whose requests become withdrawn. No other page or request changes, and nor does the limit or the catalog. An approval is accepted exactly when all of these hold:
  - An engineer makes it, and the request is waiting.
  - The offers that it names still stand, and include all of the requesting team's.
  - The page would be within its limit, and needs each other team's script to come off.
  - The amount that it names is the page's net change.
- **Approving all.** Any engineer can do it, and nobody else. It approves only listed requests, and takes off only scripts whose offers were listed. Each one that it tries is judged as a single approval is, and is refused if it would add more or free less than was listed. Each listed request is either approved by this call or reported as skipped, and a refused one changes nothing. That it skips no more than it has to is only tested.
- **Withdrawing.** A withdrawal is accepted exactly when the script is on the page, the amount that it names is what it frees, and it's made by the sponsor or by an engineer who gives a reason. It takes off that script and no other.
- **Declining and canceling.** An engineer can always decline a waiting request, and its team can always cancel it.
- **Confirming.** The check on an edit to the catalog passes exactly when no page would be both heavier and over its limit, or the engineer has confirmed just those pages and how far over each would be.
- **Addresses.** A thread or a history can look up email addresses only when its reader is an engineer. The only other reads that can reach them are People and the check of who's signed in.
- **Roles.** Only an engineer gives a role, and only a lead makes an engineer or another lead. The one exception is the lead that ADMIN_EMAIL adds.
- **Strangers.** Someone with no team can't read or change the catalog, pages, requests, offers, threads or histories, and the refusal is the same whatever is saved. That covers the calls that src/privacy.stet lists, which are all of today's.
- **Long searches.** The server never works through a table's search, filter or order that's over 2,000 bytes.

**These are proved of every change that's saved,** even by code that's added later:
- No approval leaves a page over its limit, and no limit is lowered below its page's weight.
- An approval takes off only scripts that their sponsors are offering to that very request. It takes off all that the requesting team has offered, and another team's only if leaving just that one on would put the page over.
- When several requests are approved together, each keeps those two rules in its turn, oldest first.
- Every offer is of a script that its team has on the page, to a request that's waiting there, once. Only that team makes it or takes it back.
- A page only goes over its limit, or further over, by an engineer's edit to the catalog, and the page's history then records that just that amount was confirmed.
- Only engineers change the catalog, the kinds of page and their limits, approve or decline a request, put a script on a page, or set someone else's name. Only its sponsor or an engineer takes a script off.
- A page loads exactly the scripts whose requests for it are approved, each once, and each is sponsored by the team that asked. A script has at most one waiting or approved request for a page.
- Nothing is deleted while it's in use: a helper that a script needs, or a script or page with a waiting or approved request.
- A request is saved under its requester's own account and team, is decided once, and is only canceled by its team. It stays for the same script and page, though an engineer can still edit that script's name, size and helpers.
- Threads and histories are only added to, under the writer's own account and team. The name that's shown for an account is whatever its owner calls it today, and may be the same as a colleague's.

**The proofs have limits.** They're about what the server is sent, and not what a person saw. They take Stet's libraries on trust: that the store makes changes one at a time and saves each whole or not at all, and that sign-in finds the right person and role. They're about the calls that return, so they don't rule out a panic, or a full disk. They begin from rows that agree with one another, as an empty server's do. Rows from another build are checked when the server starts, and it won't start if they disagree. It does start if a page is over its limit. No change skips its proof.

**Some rules are also checked as it runs.** The rules in that second list, and the one about roles, are checked before each change is saved, and nothing is saved if one is broken. For an edit to the catalog or to a limit, the rules about limits hold because they're checked on every call, and the edit is stopped or refused. That no new or changed name is blank, or changes the direction of text, is checked before each change is saved too, and isn't proved.

**These are only tested:**
- The screens show the right figures, bars and lists, and the queries that feed them give the right rows.
- An outcome in "What would make room" is what withdrawing and then approving the proposal leaves. A test does both on the server, for generated offers.
- A helper that's typed but not picked stops its form, and the request form sends only the pages and offers that were chosen for its script.
- An approval, a withdrawal, "Approve all" or a confirmed edit sends just the amounts and offers that its screen showed, and says why if it's stopped. Someone else's change stops a press once, and one's own doesn't.
- The desk proposes the trade that the notes describe, which can be approved whenever any choice can. The server doesn't trust that proposal, and checks whatever the engineer sends.
- "Approve all" tries every listed request, oldest first, and lets through one that adds less or frees more than was listed. Those that it reports as skipped weren't approved, and it says why. A repeat after a lost reply gets the first answer.
- A request's form makes its offers, or else no request, and an offer is saved for the script and request that were named.
- A valid request, comment, taking back, edit or limit is accepted and saved as it was typed, even while a page is over. Names differ, and the threads and histories record what happened. src/model.tests compares the server with a plain model over generated days.
- Only the right people can demote or disable someone, an invitation ends when its sender is removed, and signing in works.
- An entry has its own author's email address, and neither People nor a mutation's reply gives an address to anyone but an engineer.
- A visitor or a disabled account is refused, and a route that's added later refuses strangers.
- The rules hold through stale screens, lost replies, crashes and calls at the same moment. test/large_paper.py races 600 approvals on the built server, with 200 scripts, and then approves 200 requests from the screen and 2,400 in one call. test/large_trades.py races some 270 trades among 3,800 offers. They time the screens in Chromium before and after the pages are put over their limits, and with those offers.

Opening an earlier release's data has only been tried by hand. Such data may have no offers, no team on its history's lines, or names that would now be refused.

## Known limits
- The app believes the sizes that engineers type. It doesn't measure the real website, or change it.
- People choose their own names, and may share one. Everyone sees an author's team, but only engineers see their email address, so only they can tell two teammates of one name apart.
- Look-alike letters are allowed in names. "React" with a Cyrillic "а" can be listed beside React, and counts as another helper.
- A script, helper or page that was saved earlier with U+202E in its name can turn its line around until it's renamed. Lines of history keep the name that it had then.
- Any lead can demote or disable any other, and the accounts that a lead has invited or promoted outlast them. So when you remove a lead, check the engineers and leads under People.
- An invitation that was sent by a build from before commit bb6ed30 isn't canceled when its sender is removed. Cancel the open invitations if you upgrade from one.
- "Approve all" doesn't warn that two listed requests can't both fit. The older gets the room, and the other is reported as skipped.
- Someone else's change that arrives at the same instant as an engineer's own save, such as a comment, is taken for their own. It doesn't stop their next press of Approve.
- On the request form, ticking a script under "If this came off" only tries it out. Nothing warns you if you send the form without pressing Offer.
- The request form loses its offers if you follow one of its links and come back, and your reason is then only quoted in a notice. A reload also loses its ticks.
- Nothing limits how many pages and offers one request may list. A hand-made call of 1.9 MB, from someone on a team, held up other people's saves and sign-ins for 6 seconds.
- With 1,000 requests waiting for room, a sponsor's first screen took 4 seconds to draw.

## Finding your way
- **share/** is used by both the server and the page. Start with catalog.stet, page_kinds.stet and trades.stet, which have all of the arithmetic.
- **src/** is the server. state.stet has the tables, rules.stet has what every change must keep, and access.stet says who may do what. requests.stet and offers.stet make requests and offers, and threads.stet writes their entries. decisions.stet approves, declines and withdraws, with trading.stet for an approval's offers, and batches.stet approves a list. limits.stet stops an edit that needs confirming, and naming.stet judges names.
- **The proofs** about approvals are outlined at the top of src/approval_proofs.stet. Only proofs use the files that end in _proofs.stet, and consistency.stet, weighing.stet, so_far.stet and privacy.stet.
- **site/** is the page, which starts in site/src/app.stet.
- **The tests** are in the .tests files, and those of the screens are in src/screens/. Most start from one of the small newspapers in src/newsroom.tests.

The page uses Stet's look, data table, dialogs, toasts, tabs, menus, tooltips and comboboxes. The weight bar is drawn by hand, since there's no part for charts. A request's bill is a definition list, since a receipt's lines shouldn't be sorted away from their total. Its offers are a plain list too, since their order is what the proposal goes by. So is the confirmation of "Approve all", which has to show every request in the order of approval, with none paged or filtered out of sight. Helpers are only one level deep, so there's no tree view.

## Putting it online
Stet's pages are experimental, and `stet doc KNOWN.pages` lists their known bugs.

For a hosting service, run `stet release --verify --target x86_64-linux-gnu` and then `stet deploy docker`, which adds a Dockerfile and out/backup. Ship everything in out/, and give it the settings below. `stet doc DEPLOY BACKUPS` has the rest. Nobody has yet tried `--verify`, `stet deploy docker` or out/backup with this app.
- HOST=0.0.0.0 serves other machines, and PORT is 8080 by default. HOSTS lists the names that people call it by, separated by commas, such as notes.example.com or a router's nas.lan or nas.fritz.box. The server refuses any other, apart from an address or a local name such as localhost.
- STET_BEHIND_PROXY=https says that a proxy in front of it handles TLS. With no proxy, as on a local network, set it to `none`. Passwords and cookies then travel unencrypted.
- DATA is the folder that it saves in, which has to be on a disk that lasts. After the first start, set DATA_THERE=1, so that it won't start empty if that disk is missing. Back it up with `out/backup --from FOLDER --to NEW_FOLDER`, and never with cp.
- ADMIN_EMAIL and ADMIN_PASSWORD add a lead engineer. Use an address that's yours, since its mail can reset the password. If no lead can sign in, a new address adds another.
- SMTP is the mail relay's HOST:PORT, and SMTP_LOGIN is user:password@HOST if it needs a login. MAIL_FROM is the sender's address, and SITE_URL is where a mail's links lead.
