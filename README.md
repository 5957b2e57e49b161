# Running Through Honey

A turn-based race for two to six runners, through air as thick as honey. A step into fresh honey takes five game seconds, and one into a rival's tunnel takes one. Whoever has used the least time moves next. The host lays out three checkpoints, invites friends by a code or a link, and can fill seats with bees, which move by themselves.

    stet run --watch    # serves it at http://127.0.0.1:8081, and prints the mailed code to sign up with
    stet prove --thorough && stet test --thorough --scripts

Those need Node 22.15 or later. NOTES.md has the rules. Start reading at share/game.stet, which both the server (src/) and the page (site/) use. A race is saved as its moves, and times and tunnels are worked out from them.

Admins give roles, and can demote or disable each other. Staff can invite members and disable them.

## How sure it is
**Proved,** about the functions that decide:
- A step is accepted exactly when its runner is the unfinished one with the lowest time, with ties in seat order, and it goes to a neighboring square of the grid.
- It takes one second if another runner left that square within the previous eight game seconds, and otherwise five. It changes no other runner.
- A runner's time is the sum of their own steps, and game time never runs backward.
- A runner has finished exactly when they've reached all three checkpoints. Once nobody is running, first place goes to just the finishers with the lowest time.
- A course's start and checkpoints are on four different squares of its grid.
- Looking up a race by its id, or reading its saved code, takes a seat in it. That each query uses those lookups is only tested.

**Checked on every save,** by `State.rules`: each move is fair, is made by someone who may make it, and is never taken back. Only the host arranges a race, nobody is seated by someone else, and the start makes the course and the seats final.

**Only tested:** all that the page shows, invitations, the bees' choices, and what happens with stale screens, simultaneous calls, lost replies and restarts.

## Parts
The page uses Stet's look, icons, dialog, toasts, shortcuts, sortable and data_table. It leaves out zoomable and panes, since the whole grid fits on the screen. The turn order and the tunnels are lists and not data tables, since the rules fix their order.

## Putting it online
Stet's pages are experimental, and `stet doc KNOWN.pages` lists their known bugs.

For a hosting service, run `stet release --verify --target x86_64-linux-gnu` and then `stet deploy docker`, which adds a Dockerfile and out/backup. Ship everything in out/, and give it these settings. `stet doc DEPLOY BACKUPS` has the rest.
- HOST=0.0.0.0 serves other machines, and PORT is 8080 by default. HOSTS lists the names that people call it by, separated by commas, such as notes.example.com or a router's nas.lan or nas.fritz.box. The server refuses any other, apart from an address or a local name such as localhost.
- STET_BEHIND_PROXY=https says that a proxy in front of it handles TLS. With no proxy, as on a local network, set it to `none`. Passwords and cookies then travel unencrypted.
- DATA is the folder that it saves in, which has to be on a disk that lasts. After the first start, set DATA_THERE=1, so that it won't start empty if that disk is missing. Back it up with `out/backup --from FOLDER --to NEW_FOLDER`, and never with cp.
- ADMIN_EMAIL and ADMIN_PASSWORD add an admin. Use an address that's yours, since its mail can reset the password. If no admin can sign in, a new address adds another.
- SMTP is the mail relay's HOST:PORT, and SMTP_LOGIN is user:password@HOST if it needs a login. MAIL_FROM is the sender's address, and SITE_URL is where a mail's links lead.
