# Reviews

## 2027-01-09, at 59a129c
Two small bugs. I found no wrong weight, no approval past a limit, no lost data, and nothing shown to a stranger.

### What I tried
- "Approve all" in Chromium on the built server, against a separate model: 116 confirmations of 570 requests, about half of them stale, with 199 trades and 8 kills. Each list, count, skipped request and resulting page agreed.
- That confirmation with a lost reply, an outage, a restart and a disabled account. Random clicking on five screens. Two engineers editing one script.
- Odd sizes ("1,500", "12,5"), dates, names and addresses, and paging through tables and histories.
- 300 scripts on 20 pages. Approving 2,000 requests, or 1,000 trades, took under a second. The slowest screen was a sponsor's first one, at 4 s with 1,000 requests waiting for room.
- Data from an early build, which opens and can be traded. A data file that's cut short stops the server from starting, and a second server on the same data waits.

### Bugs
**1. After your own withdrawal, your next decision is refused as changed, though nothing has changed since you opened it.**
- Input: React is 40 kB. Audience has Comments (25) and Poll (10) on Article, and both need React. Nobody else is doing anything. On Article's screen, Audience withdraws Comments. They then press Withdraw on Poll, read "That frees 50 kB", and press "Take it off".
- Right answer: Poll comes off. NOTES.md stops a withdrawal if its amount "has changed since it was shown", and this confirmation showed 50 from the start, which is what it frees. Taking off the scripts that share a helper is the spec's own way to make room.
- What happened: Poll stays on, with "That wasn't saved, because this has changed since you opened it." A second press works. Seen in Chromium on the built server, and in a scene even after waiting an hour between the two.
- Approve does it too. In `crowded_article`, Editorial asks for Map on Article, and Audience offers Comments. On that request's screen an engineer takes off Ads, reads "Adds 20 kB", and presses Approve. They get the same refusal.

**2. Two helpers or scripts can have names that look the same, and a name can be blank.** Only an engineer can cause this, with an unusual character.
- Input: with React in the catalog, add a helper named "React" followed by U+2800, the blank Braille pattern. Add another named just U+2800.
- Right answer: both are refused. NOTES.md says that names can't be the same, whatever their spacing "or any invisible characters", and a page that loaded both Reacts would count it twice.
- What happened: both are saved. In Chromium the catalog has two rows that read "React", and one with no name. "Ads" with U+2800 is accepted beside Ads too.

### For the owner to decide
I saw each of these. They're deliberate, or in a gap that the README or the notes name.
1. **Should a helper that's typed but not picked stop the form?** In "Add a script", type "React" under "Helpers it needs", and press Save without choosing it from the list. The script is saved with no helper and no warning. It's then priced 40 kB too low on a page without React, so it could be approved past the real limit.
2. **Should removing a lead also point out the accounts that they promoted?** A lead made a second account a lead, and was then disabled. That account stayed a lead, and disabled the one who had removed them. NOTES.md only says to check People.
3. **Is any server still on a build from before bb6ed30?** An invitation sent from one isn't canceled when its sender is removed after the upgrade, despite rule 15. A disabled lead's invitee accepted, and was a lead. Links last a week, so it's enough to cancel the open invitations when upgrading.
4. **Should "Approve all" say beforehand which requests can't all go on?** With a limit of 70 on Front page, it lists Comments (65) and Poll (50) as it would any two. The older gets the room, and the engineer only learns of the choice from the report. Undoing it takes a withdrawal.
5. **Should Approve be stopped by a change that arrives with the engineer's own save?** Editorial offered Poll at the instant that an engineer sent a comment. The trade on the screen went from freeing 5 kB to freeing 55, and the first press of Approve made it. Half a second earlier, the press is stopped as the notes say.

## 2027-01-09, at 1c721b5
A second look, at what the review above left out. Two more small bugs. Again I found no wrong weight, no approval past a limit, no saved data lost, and no leak. The code hasn't changed, so the bugs and questions above are still open.

### What I tried
All of it was on the built server, and the screens were in Chromium.
- The figures on a page's and a request's screens, against a separate model: what's added, what each script frees, several ticked together, the proposal, and the first screen's notices. All 408 comparisons agreed, over ten random papers, half of them with a helper that had grown.
- The request form with another script chosen, other people's changes, Back, a reload, a 36 s outage, and a session that ends and is resumed by the same person or another.
- Dialogs by keyboard, double clicks, ten windows at once, ticks across a table's pages, three time zones, markup in names, and Back after a sign-out or a demotion.
- Mail through a stand-in relay that refuses, stalls or is down across a kill. A canceled invitation wasn't sent, and the good ones were. Old reset links, joining with an invited address, and restarts after ADMIN_EMAIL's account was disabled or demoted.
- A data file that can't grow. The save was refused, and all 963 earlier comments were there after a kill. A call from another site, and a repeat by another person or after a restart.
- 30,000 old requests and 1,000 scripts. The searches and screens that I timed each took the server under 0.1 s.
- `stet release` passes. I couldn't try its `--verify`, `stet deploy docker` or out/backup, since this toolchain lacks the tools for them.

### Bugs
**1. The request form can tick a page by itself, and send an offer that was made for a different script.** It takes someone else's change while the form is open.
- Input: start from `crowded_article`, with a limit of 200 on Front page. Editorial's Video is waiting for Article. On Article's screen, Advertising presses "Request a script", chooses Lean ads, and offers Ads. They change their mind and choose Video. Article is now unticked and disabled, with "Editorial has already asked", and no offer is shown. They tick Front page and type a reason. Editorial cancels its request, and 0.3 s later Advertising presses the button that read "Send request".
- Right answer: one request, for Front page, with no offer. That's all that the form showed as they filled it in, and they had no way to untick Article or take the offer back. Advertising never offered Ads for Video (rules 17 and 19).
- What happened: Article ticked itself, the offer came back, and the button became "Send 2 requests". The press wasn't stopped. It also asked for Video on Article, with Ads offered. In another run, with 2 s before the press, "Approve all" then took Ads off Article. The form does show the change to someone who looks again before pressing.

**2. Anyone on a team can garble their old lines in a page's history, by changing their name.** It takes an unusual character.
- Input: Ada withdraws Ads, and the history reads "Ada took off Ads". Under "Your account" she adds U+202E, the right-to-left override, to the end of her name.
- Right answer: the name is refused, or the line still reads "took off Ads". People choose their names, but not the record of what they did (rule 12).
- What happened: the name is saved, and an engineer sees that line as "AdasdA ffo koot". Her team, her address and the weights under it are still right, and so is what's saved.

### For the owner to decide
I saw each of these too.
1. **Should the request form warn of a script that's ticked but not offered?** Asking for Lean ads, Advertising ticks Ads under "If this came off", reads "Fits, 17.5 kB to spare", and sends. The tick only tries it out, so the request has no offer and waits, 42.5 kB over.
2. **Should the request form survive a look at one of its own links?** Its table links to each script on the page. After following one and pressing Back, the offers are gone without a word, and the reason is only quoted in a notice. A reload also loses the pages that were ticked.
3. **Should there be a limit on how many pages and offers one request call lists?** A hand-made call of 1.9 MB, from anyone on a team, ran for 6 s before it was refused. Other people's saves and sign-ins waited behind it, and reading went on. A lead could still disable the sender.
4. **More on question 1 above:** typing a helper that isn't in the catalog, such as "Vue", and pressing Enter saves the script with no helper and closes the form.
