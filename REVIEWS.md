# Reviews

## 2027-01-09, at 59a129c
Two small bugs. I found no wrong weight, no approval past a limit, no lost data, and nothing shown to a stranger.

### What I tried
- "Approve all" in Chromium on the built server, against a separate model: 116 confirmations of 570 requests, about half of them stale, with 199 trades and 8 kills. Each list, count, skipped request and resulting page agreed.
- That confirmation with a lost reply, an outage, a restart and a disabled account. Random clicking on five screens. Two engineers editing one script.
- Odd sizes ("1,500", "12,5"), dates, names and addresses, and paging through tables and histories.
- 300 scripts on 20 pages. Approving 2,000 requests, or 1,000 trades, took under a second. The slowest screen was a sponsor's first one, at 4 s with 1,000 requests waiting for room.
- Data from an early build, which opens and can be traded. A data file that's cut short stops the server from starting, and a second server on the same data waits.

### Bugs
**1. After your own withdrawal, your next decision is refused as changed, though nothing has changed since you opened it.**
- Input: React is 40 kB. Audience has Comments (25) and Poll (10) on Article, and both need React. Nobody else is doing anything. On Article's screen, Audience withdraws Comments. They then press Withdraw on Poll, read "That frees 50 kB", and press "Take it off".
- Right answer: Poll comes off. NOTES.md stops a withdrawal if its amount "has changed since it was shown", and this confirmation showed 50 from the start, which is what it frees. Taking off the scripts that share a helper is the spec's own way to make room.
- What happened: Poll stays on, with "That wasn't saved, because this has changed since you opened it." A second press works. Seen in Chromium on the built server, and in a scene even after waiting an hour between the two.
- Approve does it too. In `crowded_article`, Editorial asks for Map on Article, and Audience offers Comments. On that request's screen an engineer takes off Ads, reads "Adds 20 kB", and presses Approve. They get the same refusal.

**2. Two helpers or scripts can have names that look the same, and a name can be blank.** Only an engineer can cause this, with an unusual character.
- Input: with React in the catalog, add a helper named "React" followed by U+2800, the blank Braille pattern. Add another named just U+2800.
- Right answer: both are refused. NOTES.md says that names can't be the same, whatever their spacing "or any invisible characters", and a page that loaded both Reacts would count it twice.
- What happened: both are saved. In Chromium the catalog has two rows that read "React", and one with no name. "Ads" with U+2800 is accepted beside Ads too.

### For the owner to decide
I saw each of these. They're deliberate, or in a gap that the README or the notes name.
1. **Should a helper that's typed but not picked stop the form?** In "Add a script", type "React" under "Helpers it needs", and press Save without choosing it from the list. The script is saved with no helper and no warning. It's then priced 40 kB too low on a page without React, so it could be approved past the real limit.
2. **Should removing a lead also point out the accounts that they promoted?** A lead made a second account a lead, and was then disabled. That account stayed a lead, and disabled the one who had removed them. NOTES.md only says to check People.
3. **Is any server still on a build from before bb6ed30?** An invitation sent from one isn't canceled when its sender is removed after the upgrade, despite rule 15. A disabled lead's invitee accepted, and was a lead. Links last a week, so it's enough to cancel the open invitations when upgrading.
4. **Should "Approve all" say beforehand which requests can't all go on?** With a limit of 70 on Front page, it lists Comments (65) and Poll (50) as it would any two. The older gets the room, and the engineer only learns of the choice from the report. Undoing it takes a withdrawal.
5. **Should Approve be stopped by a change that arrives with the engineer's own save?** Editorial offered Poll at the instant that an engineer sent a comment. The trade on the screen went from freeing 5 kB to freeing 55, and the first press of Approve made it. Half a second earlier, the press is stopped as the notes say.
