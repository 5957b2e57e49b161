# Reviews

## 2027-01-09, of 15b8a30
Two small bugs, both in what the page shows. I found no wrong turn, time or place, no lost data, no panic, and nothing that shows a race to a stranger.

### Bugs, worst first
**1. Two runners can be shown with the same name and no seats.**
- Input: one person signs up as "Ann Lee", and another as "Ann&nbsp;&nbsp;Lee", with two spaces in the middle. Both take a seat in one race.
- Right: "Ann Lee (seat 1)" and "Ann Lee (seat 2)". NOTES.md says that runners whose shown names are the same are each shown with their seat.
- Seen: both read just "Ann Lee" in the lobby, the turn order and the results, and "Ann Lee wants to race again" could be either. The same happens with "José" spelled with U+00E9 and with "e" and U+0301, and with a name that ends in U+200B. So anyone with the code can pass for a friend in the host's list. A name of just U+200F is accepted too, and is shown as nothing.

**2. On a phone's 11 × 11 grid, a step's cost hides the checkpoint under it.** The last session noticed this, and left it.
- Input: Ann and Bo, in "1, 2, then 3", with the start on B2 and the checkpoints on C2, B3 and B1. The steps are C2 B3 B2 B2. Ann opens the race on a screen that's 390 px wide.
- Right: she can read each checkpoint's number, and see the tunnels on C2 and B3. NOTES.md says that such a checkpoint is drawn as an outline and its number, with its tunnel as plain to see as any other.
- Seen: the banner says "Head for checkpoint 2", but "+1" and "+5" leave only the top of each number, so the 2 and the 3 look alike. The costs and the deadlines cover most of both tunnels. On 7 × 7 and 9 × 9 the numbers can be read.

### For the owner to decide
I saw each of these. None breaks a written rule.
- **A second click on "Race again" can start the rematch without your friends.** On a wide screen, "Start the race" appears under the pointer, and it's enabled at once if the old race had a bee. Clicks 0.3 s apart were safe, but 0.65 s apart they started the race. Ann was then told "That rematch has already started", and a race that has started can't be canceled.
- **Whoever presses "Race again" first controls it for good.** Cy pressed, and removed Ann and Bo before they had joined, by a direct call. Ann's results still said "Cy wants to race again", and her press was refused. Nobody else can start or cancel a rematch, even once its host's account is disabled. The way round is to host a new race by hand.
- **A race can be stuck for good, and then can't be raced again.** README.md gives this limit for two people, but it holds for three too, once one is out. Ann stopped on her turn and Cy dropped out, so Bo couldn't ask. He dropped out too, and "Race again" was refused since the race wasn't over.
- **Two people can take out a third at once,** as README.md warns. Bo and Cy took Ann out at 0 s, right after the start.
- **Leaving dodges a removal while its question is open.** Bo left while Ann had "Remove Bo?" on her screen. The question closed with a notice, and Bo came back by the code.
- **A runner can win after the honey has set.** Ann stepped onto her last checkpoint at 596 s, and the results said "Ann wins in 601 s". NOTES.md can be read either way.

### What I tried
- **The built server,** against a model of the rules that I wrote separately: 60 random races, of 6,862 moves in all, on every grid and in every order, with bees, picks, asks, drop-outs and steps out of turn. After each, all its people pressed "Race again" twice at once. Everything agreed.
- **Requests** from a stranger, an admin and a visitor, squares and seats that don't exist, odd titles, and a rematch at the limit of 50. A data file that was cut short stopped the server from starting, with a clear message.
- **Chromium,** wide and as a phone: the ticket's cases 1 and 8, double clicks, quick taps, held keys, keys after Back and after a dialog, a slow network, Hebrew and Arabic names, and killing the server during a race.
- **Scenes:** a tab, shown or hidden, after ten minutes offline, after a restart and after three idle hours, and random presses from a rematch's lobby.
- **A race of 3,576 steps:** the slowest step took 10 ms, and its replay opens at the end and responds at once.
