# Page Weight Allowance

A request desk for the scripts on a newspaper's website. Engineers list the scripts, the helpers that they share, and a size limit for each kind of page. Advertising, Audience and Editorial ask for scripts, and see what each would really add. When one doesn't fit, they see what every script on the page would free, alone or together, and its sponsor can withdraw it, or offer it, so that it only comes off if that request goes on. Engineers approve, and an approval that uses offers is a trade, made in one step. One button approves all that's ready, after one confirmation. If a vendor's file outgrows a page, an engineer confirms its real size, and the page is shown as over its limit until someone makes room. [NOTES.md](NOTES.md) has the rules.

## Starting it
    ADMIN_EMAIL=you@example.com ADMIN_PASSWORD=a-long-password stet run --watch

Open http://127.0.0.1:8081 and sign in. That account is a lead engineer, and the first screen says how to set up. Invite the others under People, or let them join and then put them on a team. `stet run` prints the mail that it would send. Any lead can demote or disable any other.

People choose their own names, and may share one. Threads and histories show each author's team to everyone, and their email address to engineers. So only engineers can tell two teammates of one name apart.

A new or changed name is refused if it's blank, or has a hidden character that changes the direction of text. Look-alike letters from other alphabets are allowed, so "React" with a Cyrillic "а" can be listed beside React, and counts as another helper.

The checks are `stet prove --thorough` and `stet test --thorough --scripts`. They need Node 22.15 or later, Python 3.9 or later and Chromium.

## How we know that it's right
**Proved,** for every input:
- **Weight.** A page weighs the size of each script on it, plus the size of each helper that any of them needs, once. None of those can be missing from the catalog.
- **Adding and freeing.** What a request adds, or a withdrawal frees, is exactly the change in that weight. A helper that's already loaded is never charged, and one is freed exactly when no remaining script needs it.
- **Offering.** A team can offer a script to a request exactly when the request is waiting, the team sponsors that script on its page, and it hasn't offered it to that request already.
- **Approving.** The page gains the new script, and loses just the offered scripts that the approval uses, whose requests become withdrawn. No other page or request changes, and nor does the limit or the catalog. An approval is accepted exactly when all of these hold:
  - An engineer makes it, and the request is waiting.
  - The offers that it names still stand, and include all of the requesting team's.
  - The page would be within its limit, and needs each other team's script to come off.
  - The amount that it names is the page's net change.
- **Approving all.** Any engineer can do it, and nobody else. It approves only listed requests, and takes off only scripts whose offers were listed. Each one that it tries is judged as a single approval is, and is refused if it would add more or free less than was listed. Each listed request is either approved by this call or reported as skipped, and a refused one changes nothing. That it skips no more than it has to is only tested.
- **Withdrawing.** A withdrawal is accepted exactly when the script is on the page, the amount that it names is what it frees, and it's made by the sponsor or by an engineer who gives a reason. It takes off that script and no other.
- **Declining and canceling.** An engineer can always decline a waiting request, and its team can always cancel it.
- **Confirming.** The check on an edit to the catalog passes exactly when no page would be both heavier and over its limit, or the engineer has confirmed just those pages and how far over each would be.
- **Addresses.** A thread or a history can look up email addresses only when its reader is an engineer. The only other reads that can reach them are People and the check of who's signed in.
- **Roles.** Only an engineer gives a role, and only a lead makes an engineer or another lead. The one exception is the lead that ADMIN_EMAIL adds.
- **Strangers.** Someone with no team can't read or change the catalog, pages, requests, offers, threads or histories, and the refusal is the same whatever is saved. That covers the calls that src/privacy.stet lists, which are all of today's.
- **Long searches.** The server never works through a table's search, filter or order that's over 2,000 bytes.

**Proved of every change that's saved,** even by code that's added later:
- No approval leaves a page over its limit, and no limit is lowered below its page's weight.
- An approval takes off only scripts that their sponsors are offering to that very request. It takes off all that the requesting team has offered, and another team's only if leaving just that one on would put the page over.
- When several requests are approved together, each keeps those two rules in its turn, oldest first.
- Every offer is of a script that its team has on the page, to a request that's waiting there, once. Only that team makes it or takes it back.
- A page only goes over its limit, or further over, by an engineer's edit to the catalog, and the page's history then records that just that amount was confirmed.
- Only engineers change the catalog, the kinds of page and their limits, approve or decline a request, put a script on a page, or set someone else's name. Only its sponsor or an engineer takes a script off.
- A page loads exactly the scripts whose requests for it are approved, each once, and each is sponsored by the team that asked. A script has at most one waiting or approved request for a page.
- Nothing is deleted while it's in use: a helper that a script needs, or a script or page with a waiting or approved request.
- A request is saved under its requester's own account and team, is decided once, and is only canceled by its team. It stays for the same script and page, though an engineer can still edit that script's name, size and helpers.
- Threads and histories are only added to, under the writer's own account and team. The name that's shown for an account is whatever its owner calls it today, and may be the same as a colleague's.

**Where the proofs stop.** They're about what the server is sent, and not what a person saw. They take Stet's libraries on trust: that the store makes changes one at a time and saves each whole or not at all, and that sign-in finds the right person and role. They're about the calls that return, so they don't rule out a panic, or a full disk. They begin from rows that agree with one another, as an empty server's do. Rows from another build are checked when the server starts, and it won't start if they disagree. It does start if a page is over its limit. No change skips its proof.

**Checked at run time:** the rules in that second list, and the one about roles, are also checked before each change is saved, and nothing is saved if one is broken. For an edit to the catalog or to a limit, the rules about limits hold because they're checked on every call, and the edit is stopped or refused. That no new or changed name is blank, or changes the direction of text, is checked before each change is saved too, and isn't proved.

**Only tested:**
- All that the screens show, including each figure and bar, and the queries that feed them.
- That an outcome in "What would make room" is what withdrawing and then approving the proposal leaves. A test does both on the server, for generated offers.
- That a helper which is typed but not picked stops its form, and that the request form sends only the pages and offers that were chosen for its script.
- That an approval, a withdrawal, "Approve all" or a confirmed edit sends just the amounts and offers that its screen showed, and the words when one is stopped. That someone else's change stops a press once, and one's own doesn't.
- The desk's proposal, and that it can be approved whenever any choice can. The server doesn't trust it, and checks whatever the engineer sends.
- That "Approve all" tries every listed request, oldest first, and lets through one that adds less or frees more than was listed. That those reported as skipped weren't approved, and why. That a repeat after a lost reply gets the first answer.
- That a request's form makes its offers, or else no request, and that an offer is saved for the script and request that were named.
- That a fair request, comment, taking back, edit or limit is accepted and saved as it was typed, even while a page is over, that names differ, and what the threads and histories record. src/model.tests compares the server with a plain model over generated days.
- Who may demote or disable whom, invitations and their ending when the sender is removed, and signing in.
- That an entry has its own author's email address, and that neither People nor a mutation's reply gives an address to anyone but an engineer.
- That a visitor or a disabled account is refused, and that a route which is added later refuses strangers.
- Stale screens, lost replies, crashes and calls at the same moment. test/large_paper.py races 600 approvals on the built server, with 200 scripts, and later some 270 trades among 3,800 offers. It approves 200 requests from the screen, and 2,400 in one call. It times the screens in Chromium before and after its pages are put over their limits, and with those offers.

That data from an earlier release opens, with no offers, no team on its history's lines or names that would now be refused, has only been tried by hand.

The app believes the sizes that engineers type. It doesn't measure the real website, or change it.

## Finding your way
- **share/** is used by both the server and the page. Start with catalog.stet, page_kinds.stet and trades.stet, which have all of the arithmetic.
- **src/** is the server. state.stet has the tables, rules.stet what every change must keep, and access.stet who may do what. offers.stet makes and takes back offers, decisions.stet approves and withdraws, batches.stet approves a list, trading.stet checks an approval's offers, and limits.stet stops an edit that needs confirming. turns.stet lets the rules judge a list's approvals one at a time. Only the proofs use consistency.stet, weighing.stet, trade_proofs.stet, batch_proofs.stet and privacy.stet.
- **site/** is the page, which starts in site/src/app.stet.
- Tests are in the .tests files, and those of the screens in src/screens/. Most start from one of the small newspapers in src/newsroom.tests.

The page uses Stet's look, data table, dialogs, toasts, tabs, menus, tooltips and comboboxes. The weight bar is drawn by hand, since there's no part for charts. A request's bill is a definition list, since a receipt's lines shouldn't be sorted away from their total. Its offers are a plain list too, since their order is what the proposal goes by. So is the confirmation of "Approve all", which has to show every request in the order of approval, with none paged or filtered out of sight. Helpers are only one level deep, so there's no tree view.

## Putting it online
Stet's pages are experimental, and `stet doc KNOWN.pages` lists their known bugs.

For a hosting service, run `stet release --verify --target x86_64-linux-gnu` and then `stet deploy docker`, which adds a Dockerfile and out/backup. Ship everything in out/, and give it these settings. `stet doc DEPLOY BACKUPS` has the rest.
- HOST=0.0.0.0 serves other machines, and PORT is 8080 by default. HOSTS lists the names that people call it by, separated by commas, such as notes.example.com or a router's nas.lan or nas.fritz.box. The server refuses any other, apart from an address or a local name such as localhost.
- STET_BEHIND_PROXY=https says that a proxy in front of it handles TLS. With no proxy, as on a local network, set it to `none`. Passwords and cookies then travel unencrypted.
- DATA is the folder that it saves in, which has to be on a disk that lasts. After the first start, set DATA_THERE=1, so that it won't start empty if that disk is missing. Back it up with `out/backup --from FOLDER --to NEW_FOLDER`, and never with cp.
- ADMIN_EMAIL and ADMIN_PASSWORD add a lead engineer. Use an address that's yours, since its mail can reset the password. If no lead can sign in, a new address adds another.
- SMTP is the mail relay's HOST:PORT, and SMTP_LOGIN is user:password@HOST if it needs a login. MAIL_FROM is the sender's address, and SITE_URL is where a mail's links lead.
