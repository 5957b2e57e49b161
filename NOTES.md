# Notes

## Open questions
None.

## Rules that must always hold
### Who may see and do what
- A visitor can join and sign in, and sees the game's name and how to play, but no race. Staff and admins manage accounts, and have no more say in a race than anyone else.
- Anyone who is signed in can host a race, unless they've hosted 50 that are less than 24 real hours old, and they're then told why. Making a rematch is hosting, and canceled races don't count. Joining isn't limited, and nobody loses a race to the limit.
- Only a race's runners can see it, or its invitation code. Someone who has the code sees the race's name, course and runners until it starts, and can take a free seat. The code is made when the race is hosted, and nobody but its host can change or end it.
- Nobody is given a seat by someone else, and nobody has two seats in a race.
- Only the host names the race, lays out the course, orders the seats, adds bees, removes others, and starts or cancels the race.
- An account that the host removes can't join that race again, by its code or by "Race again", even if it left just before the removal arrived.
- The page asks before it starts a race or gives up a seat. So pressing "Race again" or "Take a seat" twice never does either, at any pace or width.
- No two runners of a race, bees included, are shown with the same name. Those whose names count as the same are each shown with their seat, as in "Ann (seat 1)", and so is one whose name was typed to read like one of those. Names count as the same if they differ only in the case of A to Z, in spaces at either end, in the amount or kind of space between words, in invisible characters, or in whether an accent was typed as one character or two. "É" and "é" are different, however they were typed.

### Courses, routes and picks
- A course has a start and three checkpoints, on four different squares of its grid.
- A route is one of the six orders of the checkpoints, and a start square with no checkpoint on it. Its length is the fewest steps from that start through the checkpoints in that order. A runner with a route begins on its start at 0 s, and checkpoints count only in its order.
- With own routes, the race's length is the greatest that all six orders can have, and routes of that length are fair. Every pick and every runner's route is fair on the course as it is when that's saved. If no length fits, picking and starting are refused.
- A pick is its person's alone. Nobody else makes or changes it, and before the start nothing that the server sends tells anyone else what it is, even the host. The other runners see only who has picked.
- A pick stays with its person when seats are reordered, and goes if they leave or are removed. Changing the grid, a checkpoint or the choice of "Own routes" clears every pick, and a request that changes nothing clears none.
- At the start, a pick that stands is the route that its person runs. Each bee and each person without one is dealt a fair route at random, in an order that no other runner has.
- Once a race has started, its course, seats and routes never change, and it's never deleted.

### Moves and results
- Only the unfinished runner with the lowest time may move. Of those who tie, it's the one in the earliest seat.
- A step goes one square up, down, left or right, and stays on the grid. It takes one second if another runner left that square within the previous eight game seconds, and otherwise five. Your own tunnel is never cheap for you.
- A runner's time is the sum of their own steps. Real waiting time never changes a turn, a time or a place.
- Nobody moves for another person, and a move is never changed or taken back.
- A step is made once, even if it's sent twice. A step or an ask is refused if anyone has stepped since its screen was drawn.
- A race never waits for a bee. A bee follows the same rules, never drops out, and has its steps saved only along with a runner's change.
- No one person can take another out of a race, and the host is like anyone else in this. Only the person whose turn it is can be taken out. Those with a say are the other people who are running or have finished, and bees have none. The runner goes out at once when more than half of them have asked, and at least two.
- Nobody asks for another person, and asking twice counts once. Any step, drop-out or take-out clears the asks, and nothing else does.
- A runner finishes on reaching the last of the three checkpoints, and the lowest finishing time wins. A finisher gets their place as soon as no runner who is still running has a clock below that finisher's time.
- A place never changes once it's given, and nor does the time of a runner who has a place or is out. That holds in every later release, even for an old race whose host took someone out alone. A release whose rules would change any of those refuses to start.

### Racing again
- Only a person who ran in a race can race again from it, and only once it's over. That includes one who dropped out or was taken out. Anyone else is refused just as for a race that doesn't exist.
- A race has at most one rematch at a time, even if several people press at once. It's the rematch until it's canceled, even once it has started or is over. Racing again changes nothing in the old race.
- Of a rematch that they have no seat in, the old race's runners are told just who made it, until it starts, and why a press is refused.

## Other rules that a user would notice
### Before the start
- A race's name has up to 60 characters, and can't be blank.
- Someone who was removed can come back by the same code with a second account, which the host can remove too.
- A new bee gets the first of the bees' names that's free, and the last seat.
- Choosing another size of grid puts the start and the checkpoints back in that size's usual places.
- With own routes, the shared start is hidden and unused, and a route may start on its square. A checkpoint that's put there swaps places with it.
- Two people may pick the same route. A pick can be changed until the start, and the host needn't wait for any.
- The question before the start says how many runners there are. If the seats or the course change while it's open, the start is refused.

### During a race
- A runner leaves a square at the time on their clock as they begin the step. The eighth second counts, so a square left at 10 s is cheap from 10 s through 18 s.
- Runners can share a square. Someone standing on one makes it neither cheaper nor dearer.
- A runner can't pass or wait on their turn. An arrow key that's held down keeps stepping while it's your turn.
- Finishing or going out takes a runner off the grid, and opens no tunnel on the square where they stood. Only a finisher gets a place, so the last one left still has to finish to win.
- Every runner sees who has asked to take the next mover out, and how many it takes. Where fewer than two have a say, nobody is offered a way to ask. A runner who was taken out is shown as "Taken out".
- Every runner sees every route. The turn order shows each runner's checkpoints in their own order, and the board marks your next one.
- Everyone sees a place, and who has won, as soon as it's given, while the rest run on for the other places.
- A race's tab says "Your move" in its title. A hidden tab checks for that every ten seconds.

### After a race
- The replay opens at the end, with each runner's trail in their color and the cheap steps marked. The results show a dash for no place, and each runner's route where they have one.
- A rematch is a new race with a code of its own, so someone who was removed from the old race's lobby can join it by that code. It can have a rematch of its own.
- Until the rematch starts or is canceled, the old results say "Bo wants to race again" to every runner, Bo included, with his name as those results show it.

### On the screen
- Home says of each race "Not started", "Your move", whom it's waiting for, or, once it's over, who won or that nobody finished. Those that await your move come first, and otherwise the newest does.
- How to play is on the sign-in screen and on home, and a button opens it in the lobby and in the race.
- A name is shown without invisible characters, such as those that set the direction of text, apart from the ones that shape letters and emoji. One that has nothing to see is shown as "Nameless", which counts like any other name. After a drag, the seats in names change once the new order is saved.
- While a checkpoint has a tunnel on it, it's drawn as an outline and its number, on darker honey. On a square of under 36 px, that tunnel's last second is left to the list.
- A step's cost is at the bottom of its square, and on a phone none covers a runner. On every grid, from 320 px up, nothing but a runner covers a checkpoint's number.
- From 320 px up, each row of the turn order gives its route, and its last step, place or status, in full.
- A phone has no bottom bar, and the game's name leads home. There, the forms for hosting and for entering a code come before the races, so that at 390 × 800 both are on the first screen with the first race.
