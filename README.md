# Running Through Honey

Running Through Honey is a web app in which two to six runners race across a grid of air as thick as honey. Friends sign in and take turns, so they needn't be online at the same time. The one who gets through three checkpoints in the least game time wins, and equal times share a place.

A step into fresh honey takes five game seconds. A square that a rival has left in the last eight is a tunnel, and a step into it takes one. Whoever has used the least time moves next. A runner who reaches 600 seconds without finishing is out, but a step that finishes their race counts even if it ends past that.

The host lays out the checkpoints and invites friends by a code or a link. The host can also fill seats with bees, which are runners that move by themselves. A new race has own routes. That means that each person secretly picks a start and an order of the checkpoints, from those that are equally long, and anyone who doesn't is dealt one. The host can instead have everyone share a start, and run "1, 2, then 3" or in any order.

If someone stops playing on their turn, the other people can ask to take them out of the race. That happens when more than half of them ask, and at least two. Once a race is over, anyone who ran in it can press "Race again". The first press makes a rematch with the same course and bees, and the others take their seats in it with no code.

## Your first race
You need Stet, and Node 22.15 or later. Start the server from this folder:

    stet run --watch

1. Open http://127.0.0.1:8081, and press "Create an account".
2. Enter the email `ann@example.com`, the name `Ann` and the password `a-long-password`, and press "Join".
3. No mail is sent from your own machine, so the server prints it in the terminal instead. It has a code that looks like `xxxx-xxxx-xxxx`. Type yours into "Code", and press "Join" again.
4. Type `First race` as the name of the race, and press "Host a race".
5. Press "Add a bee", which gives you a rival called Bumble. Under "Grid" choose "Spoon, 5 × 5", and under "Checkpoints" choose "1, 2, then 3".
6. Press "Start the race", and then "Start now". You both start on A5, at the bottom left.
7. Press these squares in turn. Each is outlined when you can step to it, and Bumble moves in between.
   - A4, A3, A2, B2, C2 and D2 take you to checkpoint 1.
   - D3, C3 and B3 take you to checkpoint 2. D3 takes just one second, since Bumble has left a tunnel there.
   - C3, D3, E3 and E4 take you to checkpoint 3, which ends your race.

The results then say "Bumble wins in 57 s", and there's a replay below them.

| Runner | Place | Time | Steps | Tunnels |
|-|-|-|-|-|
| Bumble | 1 | 57 s | 13 | 2 |
| Ann | 2 | 61 s | 13 | 1 |

To race a friend, send them the code or the link under "Invite friends" before you start. Someone on another machine can only join once the app is online, which the last section covers.

## Limits
- A race can get stuck when someone stops playing. If you're the only other person who is running or has finished, as in a race of two, you can only wait or drop out. Finishers keep their say even if they've gone away, so a race can be stuck until enough of them come back to ask.
- People who act together, or one person with several accounts, can put a rival out.
- Whoever first presses "Race again" controls that rematch. They're its host, so nobody else can start it or cancel it, and they can remove the others. The way around that is to host a new race.
- Runners whose names read the same are shown with their seats, as in "Ann Lee (seat 2)". But letters that merely look alike, such as a Latin and a Cyrillic "A", stay different, so someone can still pass for a friend that way. "É" and "é" stay different too.
- Someone named "Ann (you)" reads like Ann's own row in her turn order.

## Working on it
This command runs every proof and every test. One of those, test/upgrade.py, needs Python 3.9 or later.

    stet prove --thorough && stet test --thorough --scripts

NOTES.md has the rules, and AGENTS.md says how to work here. Start reading at share/game.stet, which both the server (src/) and the page (site/) use. A race is saved as its moves, and times and tunnels are worked out from them. Each final time and place is saved too, so that no later release can change it.

## How sure it is
Some of what the app does is proved, which means that a program has checked it for every possible case. The rest is tested, which means that it has been tried on examples.

It's proved that the server accepts a step only from the runner whose turn it is, and gives it the right number of seconds. It's proved that nobody can step for another person or change a move that has been made, and that the winners are those who finished in the least time. It's also proved that only the people in a race can open it, and that opening it before the start doesn't tell them which route anyone else has chosen.

Everything that you see on the screen is only tested. So are signing in, the way that bees play, and what happens when a connection drops or the server restarts. The proofs take it on trust that Stet stores the data properly and knows who is signed in, and they don't promise that every request gets an answer.

The rest of this section gives the details.

**Proved about the race,** in share/, which both the server and the page run:
- A step is accepted exactly when its runner is the unfinished one with the lowest time, with ties in seat order, and it goes to a neighboring square of the grid.
- It takes one second if another runner left that square within the previous eight game seconds, and otherwise five. It's recorded with the square and the time that its runner really left, and changes no other runner.
- A runner's time is the sum of their own steps, and game time never runs backward. A step that takes a runner's clock to 600 seconds or more puts them out, unless it's the step that finishes their race. So nobody makes more than 600 steps.
- A runner who has a route begins on its start, at 0 s, and keeps that route. The rest begin on the shared start.
- A checkpoint counts just when it's stepped on in the right order, which is the runner's own if they have a route, and otherwise the one that the host chose. A runner has finished exactly when they have all three.
- Anyone still running can drop out, and only the next to move can be taken out. Either changes that runner's status and nothing else. A refused move changes nothing, and a runner who is out or has finished never changes again.
- Those with a say in a take-out are just the people, other than the next mover, who are running or have finished.
- Replaying a race's moves gives the one game that those rules lead to, and fails only if a move breaks them.
- The turn order has each runner who is still running, once, by time and then by seat. The finishing order has the rest, with the finishers first.
- A finisher has a place exactly when nobody who is still running has a clock below their time. It's one more than the number who finished in less time, and the winners are just those in first place. No later move changes a place, or adds to the winners.
- The list of tunnels has each open square once, with the step that opened it and its last second. It calls one cheap exactly when it would take you one second, at the time on your own clock.
- A course's start and checkpoints are on four different squares of its grid.
- With own routes, a race's length is the greatest that all six orders can have, each from some square with no checkpoint. The fair routes are just those of that length, and there are none if no length fits all six. That a route's length is the fewest steps it can take is only tested.

**Proved about each request,** in src/:
- A step or a drop-out is accepted exactly when the race has started and the rules above allow the sender that move. Stepping also needs a screen that has seen every step.
- An ask to take a runner out is accepted exactly when it's that runner's turn, the sender is one of at least two people with a say, and their screen has seen every step. The runner goes out exactly when more than half of those people have asked, and at least two. Until then just the ask is saved, once.
- Just the move that was sent or agreed is saved, and then the bees' steps until it's a person's turn or the race is over. That clears the asks.
- A pick is accepted exactly when its sender has a seat, the race has own routes and hasn't started, and the route is fair. It becomes the sender's pick, and nothing else changes.
- A race starts with the course and seats that the host sent. With own routes, every runner's route is fair, so all have the same length. Each runner who hadn't picked gets an order that no other runner has.
- You can host a race exactly when you have fewer than 50 recent ones, and hosting changes no other race.
- Once a removal succeeds, that runner has no seat, and a person is kept out. Everyone else keeps their seat.
- An invitation that's accepted gives you a seat in the race that its code is filed under, and changes no other race. If you have no seat, a code works only before the start, and only if you weren't removed.
- "Race again" is accepted exactly when you ran in that race, it's over, and one of these is true:
  - It has no rematch, and you have fewer than 50 recent races. You then host a new one, with the old name and course, your seat and then the old bees in order, and no picks.
  - You have a seat in its rematch, which stays as it is.
  - Its rematch hasn't started, isn't full and hasn't removed you. You get the next seat, and nothing else in it changes.
- Once a press is accepted, the old race has exactly one rematch. No other race has changed, including the old one.

**Proved about what's saved,** whichever request or job saves it. These are `State.rules` and `State.invariants`, which are checked on every save as well:
- Every move follows the rules of the race, and is never changed or taken back. Each time and place is saved with the move that makes it final.
- Nobody steps, drops out, asks or picks for another person, and no one account takes a runner out.
- Only the host names or arranges a race, or sets its code. Nobody is seated by someone else, and whoever is removed stays out.
- A pick lasts until its person's seat goes or the course changes, and one that stands at the start is that person's route.
- The start makes the course, the seats and the routes final.
- A rematch is made only by a runner of a race that's over, and stays that race's rematch.

**Proved about what you're sent:**
- Your list has just the races that you have a seat in, and those marked "Your move" come first.
- You can open a race, and so read its code, exactly when you have a seat in it. You get its saved course, seats, routes, moves and asks, and your own pick.
- You're told that a runner wants to race again exactly while they host a rematch of it that hasn't started.
- Apart from that, opening a race, or trying to, tells you nothing about one that you aren't in. That it never gives you that other race's code is only tested.
- Before the start, opening a race or an invitation tells you nothing about which route another person has picked, even if you're the host.
- For those two, a request that's answered is still answered after the change, and in the same way. That takes one thing on trust, which wouldn't prove and is only tested: that the store's lookup of a race's rematch returns on any data that the server would save.

**Proved about the page:** no button or key starts or cancels a race, gives up a seat, removes a person, drops out or asks for a take-out, unless a question that it opened was answered yes. So a second click that was meant for the last screen does none of those. What each question says, and that its buttons aren't under the pointer, is only tested.

**Where the proofs stop.** Apart from the second request in those two about secrets, they say nothing of a call that panics or never ends. They trust Stet's store and its sign-in to say who is calling. The one about the page trusts Stet's model of pages, which is experimental. The proofs that keep things secret cover just the requests named above. Those about what's saved cover just what this release saves. For older races, a release checks as it starts that it can replay them, to the times and places that were saved.

**Only tested:**
- All that the page shows, and otherwise what its buttons and keys send. It draws from the proved functions, but the drawing and the wording aren't proved.
- That joining, leaving, arranging, removing and starting are accepted when they should be, and that hosting, leaving and arranging do what was asked. That includes a checkpoint's swap with the hidden start.
- That each of `State.rules` is strict enough, and refuses the changes that it's meant to.
- That your recent races are just those that you hosted in the last 24 hours.
- Which changes to a course clear the picks: those to the grid, a checkpoint or the choice of own routes.
- How codes are made, and that each race and rematch gets its own and is filed under it.
- What an invitation shows, what a refused "Race again" says, and that no other request tells a stranger about a race, or tells anyone another's pick.
- That dealing is random and always finds a route, who is shown as having picked, and what home says of each race.
- Which square a bee chooses, and that it finishes.
- Accounts, how names are shown and told apart, simultaneous calls, lost replies, restarts and upgrades. That includes adding the times and places to races that the first release saved.

**Checked as a race is made or changed,** by its type: it has at most six runners, and at least two once it starts. Its host is one of them, and nobody has two seats. Only a person with a seat has a pick, and it's fair. Once a race with own routes has started, every runner has a route, and otherwise nobody does. The store also refuses any change that would give a race two rematches.

## Parts
The page uses Stet's look, icons, dialog, toasts, tabs, shortcuts, sortable and data_table. It leaves out zoomable and panes, since the whole grid fits on the screen. The turn order and the tunnels are lists and not data tables, since the rules fix their order, and so are the races on home.

## Putting it online
Stet's pages are experimental, and `stet doc KNOWN.pages` lists their known bugs.

For a hosting service, run `stet release --verify --target x86_64-linux-gnu` and then `stet deploy docker`, which adds a Dockerfile and out/backup. Ship everything in out/, and give it these settings. `stet doc DEPLOY BACKUPS` has the rest.
- HOST=0.0.0.0 serves other machines, and PORT is 8080 by default. HOSTS lists the names that people call it by, separated by commas, such as notes.example.com or a router's nas.lan or nas.fritz.box. The server refuses any other, apart from an address or a local name such as localhost.
- STET_BEHIND_PROXY=https says that a proxy in front of it handles TLS. With no proxy, as on a local network, set it to `none`. Passwords and cookies then travel unencrypted.
- DATA is the folder that it saves in, which has to be on a disk that lasts. After the first start, set DATA_THERE=1, so that it won't start empty if that disk is missing. Back it up with `out/backup --from FOLDER --to NEW_FOLDER`, and never with cp.
- ADMIN_EMAIL and ADMIN_PASSWORD add an admin. Use an address that's yours, since its mail can reset the password. If no admin can sign in, a new address adds another.
- SMTP is the mail relay's HOST:PORT, and SMTP_LOGIN is user:password@HOST if it needs a login. MAIL_FROM is the sender's address, and SITE_URL is where a mail's links lead.

Admins give roles, and can demote or disable each other. Staff can invite members and disable them.

A release that changes the rules of the race has to keep the old rules for old races, or it won't start on them. The first start after the first release adds each old race's times and places. Going back to that release then means dropping those and any asks (`stet doc STORE-MIGRATIONS.back`). Once a race has been saved by a release that has own routes, going back to one without them takes a backup. Going back to the release before rematches works until one is made, and then means dropping which race each is a rematch of.
