# Notes

## Open questions
None.

## Rules that must always hold
### Who may see and do what
- A visitor can join and sign in, and sees the game's name and how to play, but no race.
- Anyone who is signed in can host a race, unless they've hosted 50 that are less than 24 real hours old, and they're then told why. Making a rematch is hosting, and canceled races don't count. Joining isn't limited, and nobody loses a race to the limit.
- Only a race's runners can see it, or its invitation code. Of a rematch that they have no seat in, the old race's runners are told just who made it, until it starts, and why a press is refused. Staff and admins manage accounts, and have no more say in a race than anyone else.
- Someone who has the code sees the race's name, course and runners until it starts, and can take a free seat.
- Nobody is given a seat by someone else, and nobody has two seats in a race.
- Only the host names the race, lays out the course, orders the seats, adds bees, removes others, and starts or cancels the race.
- Someone whom the host removes before the start can't join that race again, by its code or by "Race again", even if they left just before the removal arrived.
- No two runners of a race are shown with the same name. Names count as the same if they differ only in the case of A to Z, in spaces at either end, in the amount or kind of space between words, in invisible characters, or in whether an accent was typed as one character or two. "É" and "é" are different, however they were typed.
- A race's code is made when it's hosted, and nobody but its host can change or end it.
- Before the start, nothing that the server sends tells anyone, even the host, which route another person has picked. A runner sees their own pick, and who else has picked.
- Nobody makes or changes another person's pick, and a pick that stands at the start is the route they run.
- A pick stays with its person when seats are reordered, and goes if they leave or are removed. Changing the grid, a checkpoint or the choice of "Own routes" clears every pick, and a request that changes nothing clears none.
- The page asks before it starts a race or gives up a seat. So pressing "Race again" or "Take a seat" twice never does either, at any pace or width.
- Nobody moves for another person. A bee's step is saved only along with a runner's change, and a bee never drops out.
- No one person can take another out of a race. The host has no special say, and can be taken out like anyone else.
- Only the person whose turn it is can be taken out. Those with a say are the other people who are running or have finished, and bees have none. The runner goes out at once when more than half of them have asked, and at least two.
- Nobody asks for another person, and asking twice counts once. Any step, drop-out or take-out clears the asks, and nothing else does.

### The race
- A course has a start and three checkpoints, on four different squares of its grid.
- Once a race has started, its course, seats and routes never change, and it's never deleted.
- A route is one of the six orders of the checkpoints, and a start square with no checkpoint on it. Its length is the fewest steps from that start through the checkpoints in that order.
- With own routes, the race's length is the greatest that all six orders can have, and routes of that length are fair. Every pick and every runner's route is fair, so all have the same length. If no length fits, picking and starting are refused.
- At the start, each bee and each person without a pick is dealt a fair route at random, in an order that no other runner has.
- A runner with a route begins on its start at 0 s, and checkpoints count only in its order.
- A move is never changed or taken back.
- Only the unfinished runner with the lowest time may move. Of those who tie, it's the one in the earliest seat.
- A step goes one square up, down, left or right, and stays on the grid.
- A step takes one second if another runner left that square within the previous eight game seconds, and otherwise five. Your own tunnel is never cheap for you.
- A race never waits for a bee.
- A runner's time is the sum of their own steps. Real waiting time never changes a turn, a time or a place.
- A runner finishes on reaching the last of the three checkpoints, and the lowest finishing time wins.
- A finisher gets their place as soon as no runner who is still running has a clock below that finisher's time. A place, once it's given, never changes.
- A race that's over keeps its times and places in every later release, even if its host took someone out alone. So does a runner who has a place, or is out, in a race that's under way. A release whose rules would change any of those refuses to start.
- A step is made once, even if it's sent twice, and is refused if anyone has stepped since the screen was drawn. An ask from such a screen is refused too.

### Racing again
- Only a person who ran in a race can race again from it, and only once it's over. That includes one who dropped out or was taken out. Anyone else is refused just as for a race that doesn't exist.
- A race has at most one rematch at a time, even if several people press at once. It's the rematch until it's canceled, even once it has started or is over.
- Racing again never changes the old race's moves, times or places.

## Other rules that a user would notice
- A race has two to six runners, and its host is one of them.
- The question before the start says how many runners there are. If the seats or the course change while it's open, the start is refused.
- A race keeps its code after a removal. Someone who was removed can come back with a second account, which the host can remove too.
- The host chooses "Own routes", which is the default, "1, 2, then 3" or "Any order". With the last two, everyone starts on the same square.
- With own routes, the shared start is hidden and unused, and a route may start on its square. A checkpoint that's put there swaps places with it.
- Two people may pick the same route. A pick can be changed until the start, and the host needn't wait for any.
- A pick is judged by the course as it is when the pick arrives, so one from an old screen stands only if it's fair now.
- Once the race starts, every runner sees every route. The turn order shows each runner's checkpoints in their own order, and the board marks your next one.
- From 320 px up, each row of the turn order gives its route, and its last step, place or status, in full.
- A runner leaves a square at the time on their clock as they begin the step. The eighth second counts, so a square left at 10 s is cheap from 10 s through 18 s.
- Runners can share a square. Someone standing on one makes it neither cheaper nor dearer.
- Equal times share a place. Seat order only decides who moves next.
- A runner can't pass or wait on their turn.
- Finishing or dropping out takes a runner off the grid, and opens no tunnel on the square where they stood.
- A runner can drop out at any time, and then gets no place. The last one left still has to finish to win.
- Every runner sees who has asked to take the next mover out, and how many it takes. Where fewer than two have a say, nobody is offered a way to ask.
- A runner who was taken out gets no place, and is shown as "Taken out", even in an old race whose host did it alone.
- The honey sets at 600 game seconds. A runner whose clock gets there without finishing is out, so every race has an end. A step that finishes a runner's race counts even if it ends past 600 s, so a race can be won in 601 s.
- Everyone sees a place, and who has won, as soon as it's given, while the rest run on for the other places.
- Choosing another size of grid puts the start and the checkpoints back in that size's usual places.
- An arrow key that's held down keeps stepping while it's your turn.
- Home says of each race "Not started", "Your move", whom it's waiting for, or, once it's over, who won or that nobody finished. Those that await your move come first, and otherwise the newest does.
- On a phone, home's forms for hosting and for entering a code come before the races, so that at 390 × 800 both are on the first screen with the first race.
- How to play is on the sign-in screen and on home, and a button opens it in the lobby and in the race.
- The replay opens at the end, with each runner's trail in their color and the cheap steps marked. The results show a dash for no place, and each runner's route where they have one.
- The first press of "Race again" makes the rematch, hosted by whoever pressed, with the old race's name and course and a code of its own. Its host has the first seat, then come the old race's bees in their old order, and nobody has a pick.
- A later press takes the next seat, or is told that the rematch has started or is full. For someone who has a seat there, it just opens the rematch.
- Until the rematch starts or is canceled, the old results say "Bo wants to race again" to every runner, Bo included, with his name as those results show it.
- A rematch is a new race, so someone who was removed from the old race's lobby can join it by its code. It can have a rematch of its own.
- While a checkpoint has a tunnel on it, it's drawn as an outline and its number, on darker honey, so that the tunnel is plain to see.
- On every grid, from 320 px up, nothing but a runner covers a checkpoint's number. A step's cost is at the bottom of its square. On a square of under 36 px, the last second of a checkpoint's tunnel is left to the list.
- On a phone, no cost covers a runner, and there's no bottom bar. The game's name leads home.
- A race's tab says "Your move" in its title. A hidden tab checks for that every ten seconds.
- A name is shown without invisible characters, such as those that set the direction of text, apart from the ones that shape letters and emoji. One that has nothing to see is shown as "Nameless", which counts like any other name. What was saved isn't changed.
- Runners of one race whose names count as the same are each shown with their seat, as in "Ann (seat 1)". Bees count too, and so does a name that was typed to read like one of those. After a drag, the numbers change once the new order is saved.
- Bees are runners that the server moves, at once and by the same rules.
