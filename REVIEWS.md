# Reviews

## 2027-01-09, of 15b8a30
Two small bugs, both in what the page shows. I found no wrong turn, time or place, no lost data, no panic, and nothing that shows a race to a stranger.

### Bugs, worst first
**1. Two runners can be shown with the same name and no seats.**
- Input: one person signs up as "Ann Lee", and another as "Ann&nbsp;&nbsp;Lee", with two spaces in the middle. Both take a seat in one race.
- Right: "Ann Lee (seat 1)" and "Ann Lee (seat 2)". NOTES.md says that runners whose shown names are the same are each shown with their seat.
- Seen: both read just "Ann Lee" in the lobby, the turn order and the results, and "Ann Lee wants to race again" could be either. The same happens with "José" spelled with U+00E9 and with "e" and U+0301, and with a name that ends in U+200B. So anyone with the code can pass for a friend in the host's list. A name of just U+200F is accepted too, and is shown as nothing.

**2. On a phone's 11 × 11 grid, a step's cost hides the checkpoint under it.** The last session noticed this, and left it.
- Input: Ann and Bo, in "1, 2, then 3", with the start on B2 and the checkpoints on C2, B3 and B1. The steps are C2 B3 B2 B2. Ann opens the race on a screen that's 390 px wide.
- Right: she can read each checkpoint's number, and see the tunnels on C2 and B3. NOTES.md says that such a checkpoint is drawn as an outline and its number, with its tunnel as plain to see as any other.
- Seen: the banner says "Head for checkpoint 2", but "+1" and "+5" leave only the top of each number, so the 2 and the 3 look alike. The costs and the deadlines cover most of both tunnels. On 7 × 7 and 9 × 9 the numbers can be read.

### For the owner to decide
I saw each of these. None breaks a written rule.
- **A second click on "Race again" can start the rematch without your friends.** On a wide screen, "Start the race" appears under the pointer, and it's enabled at once if the old race had a bee. Clicks 0.3 s apart were safe, but 0.65 s apart they started the race. Ann was then told "That rematch has already started", and a race that has started can't be canceled.
- **Whoever presses "Race again" first controls it for good.** Cy pressed, and removed Ann and Bo before they had joined, by a direct call. Ann's results still said "Cy wants to race again", and her press was refused. Nobody else can start or cancel a rematch, even once its host's account is disabled. The way round is to host a new race by hand.
- **A race can be stuck for good, and then can't be raced again.** README.md gives this limit for two people, but it holds for three too, once one is out. Ann stopped on her turn and Cy dropped out, so Bo couldn't ask. He dropped out too, and "Race again" was refused since the race wasn't over.
- **Two people can take out a third at once,** as README.md warns. Bo and Cy took Ann out at 0 s, right after the start.
- **Leaving dodges a removal while its question is open.** Bo left while Ann had "Remove Bo?" on her screen. The question closed with a notice, and Bo came back by the code.
- **A runner can win after the honey has set.** Ann stepped onto her last checkpoint at 596 s, and the results said "Ann wins in 601 s". NOTES.md can be read either way.

### What I tried
- **The built server,** against a model of the rules that I wrote separately: 60 random races, of 6,862 moves in all, on every grid and in every order, with bees, picks, asks, drop-outs and steps out of turn. After each, all its people pressed "Race again" twice at once. Everything agreed.
- **Requests** from a stranger, an admin and a visitor, squares and seats that don't exist, odd titles, and a rematch at the limit of 50. A data file that was cut short stopped the server from starting, with a clear message.
- **Chromium,** wide and as a phone: the ticket's cases 1 and 8, double clicks, quick taps, held keys, keys after Back and after a dialog, a slow network, Hebrew and Arabic names, and killing the server during a race.
- **Scenes:** a tab, shown or hidden, after ten minutes offline, after a restart and after three idle hours, and random presses from a rematch's lobby.
- **A race of 3,576 steps:** the slowest step took 10 ms, and its replay opens at the end and responds at once.

## 2027-01-09, of 0d4a0d0
A second look at the same code, in places that the review above left out. I found one small bug, in what a narrow phone shows, and no lost data, panic or leak. I didn't retry that review's findings, and no code has changed since.

### Bug
**On a phone that's 320 px wide, the turn order cuts off each place and each route's start.**
- Input: Ann, Bo and Cy, on the 5 × 5 grid in "1, 2, then 3", with the start on A1 and the checkpoints on B1, C1 and D1. The steps are B1 A2 A2 C1 B2 A3 D1 B1 A4 C1 D1 A5, so Cy is still running. Bo opens the race at that width.
- Right: Bo can read that he finished in 2nd place. NOTES.md says that everyone sees a place as soon as it's given, and that every runner sees every route.
- Seen: both Ann's row and Bo's read "Finished in…", and nothing else on the screen gives Bo's place. With own routes, each route is cut to the likes of "2-1-3 from…". At 360 px the routes fit, though the line with the place is still shortened, and at 375 px "Finished in 1st place" fits too.

### For the owner to decide
I saw each of these. None breaks a written rule.
- **Finishers who have left can keep a race stuck.** Of six people, four finished, and Eve stopped on her turn. Fay asked to take her out, and was told that it takes 3 people, so she can't finish until two finishers come back. Ann had finished, and her home said just "Waiting for Eve", with no word of the ask. README.md warns only of being the one other person with a say.
- **On a phone, home's forms for hosting and for entering a code come after every race that you've ever run.** About ten races fill the first screen, and each adds some 60 px. Every rematch is another row, and a race that has started can't be hidden.
- **A second click on "Take a seat" can give the seat up.** On a wide screen, "Leave" appears under the pointer, and asks no question. Clicks up to 0.5 s apart were safe, but 0.65 s apart they left Bo on home with no seat. The same gap on a bee's "Remove" removed two bees.
- **With the browser's forced colors, as in Windows' high contrast, the grid's lines vanish.** A checkpoint that's been reached also looks like one that hasn't in the turn order, and on white a cheap tunnel is fainter than one that isn't.
- **A tunnel that isn't cheap for you is hard to see near the top left,** as on B2 and C2 of the 7 × 7 grid, where the honey is almost its color. Its deadline and the list still show it.

### What I tried
- **Accounts:** joining from an invitation's link on a phone, with a mistyped address and a wrong code. Staff inviting or withdrawing a member or an invited admin, odd addresses, and a mail relay that's down. Being disabled, or having the password changed, during a race, and then signing in and stepping. Back after signing out.
- **Real upgrades:** I built 766f680, 44de0f0 and 7eebae7, and took one data folder through them to this commit, each adding a lobby, a running race and a finished one. Each upgrade kept every course, seat, move and code. Tabs that were open since an older release could still step, and each finished race could be raced again. Going back to 7eebae7 worked until a rematch was made, and was then refused, as README.md says.
- **Running it:** plain HTTP under a local network's name, a second server on the same data, data behind a link, and DATA_THERE with no data. With 1,000 races, home's list took 12 ms and a restart 0.1 s.
- **The lobby, in Chromium:** moving checkpoints and picking quickly on a slow network, changing the grid offline, and being removed or canceled with the page open. Also reordering seats and stepping by keyboard, dark mode, and widths from 320 px up.
- **Not tried:** `out/backup`, the Dockerfile and the check that `--verify` adds, since this machine lacks the tools for them.
