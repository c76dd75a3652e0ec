# Page Weight Allowance

A request desk for the scripts on a newspaper's website. Engineers list the scripts, the helpers that they share, and a size limit for each kind of page. Advertising, Audience and Editorial ask for scripts, and see what each would really add. When one doesn't fit, they see what every script on the page would free, alone or together, and its sponsor can withdraw it. Engineers approve. [NOTES.md](NOTES.md) has the rules, and the questions that the brief left open.

## Starting it
    ADMIN_EMAIL=you@example.com ADMIN_PASSWORD=a-long-password stet run --watch

Open http://127.0.0.1:8081 and sign in. That account is a lead engineer, and the first screen says how to set up. Invite the others under People, or let them join and then put them on a team. `stet run` prints the mail that it would send. Any lead can demote or disable any other.

The checks are `stet prove --thorough` and `stet test --thorough --scripts`. They need Node 22.15 or later, Python 3.9 or later and Chromium.

## How we know that it's right
**Proved,** for every input and every mutation:
- No change leaves a page over its limit. An approval is refused for weight exactly when it would. For an edit to a size or a limit, the rule is checked on every call, and the edit is refused.
- A page's weight counts each of the catalog's scripts and helpers at most once, and a helper only if a script there needs it.
- What a request adds, or a withdrawal frees, is exactly the change in that weight. A helper that's already loaded is never charged, and one is freed exactly when no remaining script needs it.
- Only engineers change the catalog, the pages and their limits, approve or decline a request, or put a script on a page.
- A request is made in its requester's own name and team, is decided once, and never changes what it asks for. Only its team cancels it, and only its team or an engineer marks it withdrawn.
- A thread is only added to, in the writer's own name. Its words are read back by one function, which refuses anyone who has no team.

The proofs take Stet's store on trust, including that it makes changes one at a time.

**Checked on every change, and tested:** a page loads exactly its approved requests, so a script only comes off with its request. Nothing is in the catalog twice, nothing that's in use is deleted, and history is never rewritten.

**Only tested:** all that the screens show, including each figure and bar; that strangers see nothing; what the history records; and accounts. The tests also try stale screens, lost replies, crashes and approvals at the same moment. test/large_paper.py races 600 approvals on the built server, with 200 scripts.

The app believes the sizes that engineers type. It doesn't measure the real website, or change it.

## Finding your way
- **share/** is used by both the server and the page. Start with catalog.stet and page_kinds.stet, which have all of the arithmetic.
- **src/** is the server. state.stet has the tables, rules.stet what every change must keep, and access.stet who may do what. decisions.stet approves and withdraws.
- **site/** is the page, which starts in site/src/app.stet.
- Tests are in the .tests files, and those of the screens in src/screens/. Most start from the small newspaper in src/newsroom.tests.

The page uses Stet's look, data table, dialogs, toasts, tabs, menus, tooltips and comboboxes. The weight bar is drawn by hand, since there's no part for charts. A request's bill is a definition list, since a receipt's lines shouldn't be sorted away from their total. Helpers are only one level deep, so there's no tree view.

## Putting it online
Stet's pages are experimental, and `stet doc KNOWN.pages` lists their known bugs.

For a hosting service, run `stet release --verify --target x86_64-linux-gnu` and then `stet deploy docker`, which adds a Dockerfile and out/backup. Ship everything in out/, and give it these settings. `stet doc DEPLOY BACKUPS` has the rest.
- HOST=0.0.0.0 serves other machines, and PORT is 8080 by default. HOSTS lists the names that people call it by, separated by commas, such as notes.example.com or a router's nas.lan or nas.fritz.box. The server refuses any other, apart from an address or a local name such as localhost.
- STET_BEHIND_PROXY=https says that a proxy in front of it handles TLS. With no proxy, as on a local network, set it to `none`. Passwords and cookies then travel unencrypted.
- DATA is the folder that it saves in, which has to be on a disk that lasts. After the first start, set DATA_THERE=1, so that it won't start empty if that disk is missing. Back it up with `out/backup --from FOLDER --to NEW_FOLDER`, and never with cp.
- ADMIN_EMAIL and ADMIN_PASSWORD add a lead engineer. Use an address that's yours, since its mail can reset the password. If no lead can sign in, a new address adds another.
- SMTP is the mail relay's HOST:PORT, and SMTP_LOGIN is user:password@HOST if it needs a login. MAIL_FROM is the sender's address, and SITE_URL is where a mail's links lead.
