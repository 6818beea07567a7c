# Bolt Tightening Controller

A TCP server that plays an electric wrench and its controller. A station selects a part, positions
the tool and pulls the trigger. The server makes up a joint, tightens it in stages, judges the curve
of torque against angle, and replies with a verdict and the next bolt. It keeps every verdict and
curve on disk for inspectors.

## Running it

    stet build
    tmp/main --listen 127.0.0.1:9000 --seed 1 --joint sound --joint hard

It reads its recipes from recipes.json (`--recipes`), and keeps its records in data/ (`--data`).
Joints are random, and 85% of them are sound. To try out a station, each `--joint` names a kind to
meet in turn: `sound`, `cross-threaded`, `stripped`, `already-tight`, `hard` (too stiff) or `soft`
(too yielding). `--seed` makes them repeatable.

Connect with any line-based client, such as `nc 127.0.0.1 9000`, and type the lines marked `>`:

    > STATION line-1
    OK station=line-1
    > SELECT P100 water-pump
    OK part=P100 recipe=water-pump done=0/4 next=1
    > POSITION 1
    OK bolt=1 done=0/4 next=1
    > TRIGGER
    OK bolt=1 attempt=1 verdict=good torque=25.23 peak=25.23 seated_at=1168 angle=62 stage=final done=1/4 next=3
    > TRIGGER
    ERR already_done
    > POSITION 3
    OK bolt=3 done=1/4 next=3
    > TRIGGER
    NOK bolt=3 attempt=1 verdict=angle_low torque=25.84 peak=25.84 seated_at=981 angle=29 stage=final done=1/4 next=3
    > LOOSEN
    OK loosened=3 done=1/4 next=3
    > RELEASE
    ERR incomplete

There's no sign-in or encryption, so listen only where the plant's own stations can connect.

## The protocol
A command is one line of words. Torques are in newton meters, angles are in degrees, and a dash
means that there's no value. A name or a serial number has 1 to 64 letters, digits, `.`, `-` or `_`.

| Command | What it does |
|-|-|
| `STATION name` | Says who is working. It comes before any change |
| `SELECT serial recipe` | Begins a part, or goes on with one |
| `POSITION bolt` | Puts the tool on a bolt |
| `TRIGGER` | Tightens that bolt, if it's loose and next in the pattern |
| `LOOSEN` | Loosens that bolt, and withdraws its result |
| `RELEASE` | Releases the part, if every bolt is good |
| `RECIPES` | Lists the recipes |
| `PARTS [after]` | Lists the parts by serial number |
| `REPORT serial` | Lists the part's limits, and each bolt's latest result |
| `HISTORY serial [after]` | Lists all that was done to the part, with the station and the time |
| `CURVE serial bolt [attempt]` | Lists the torque at each degree, of the latest attempt by default |

A reply begins with `OK`, with `NOK` for a bolt that was tightened and failed, or with `ERR` and a
word that src/refusal.stet explains. A listing begins `OK lines=N`, and N lines follow. PARTS and
HISTORY give 1,000 at a time, so after `more=yes`, ask again with the last serial or event number.

The server hangs up after `ERR syntax`, `ERR busy` and `ERR storage`. After `ERR storage` or a lost
reply, a change may or may not have been saved, and REPORT tells which.

## How a bolt is judged
The wrench runs three stages, and `stage=` is the one in which it stopped. In **engage** it turns
through `rundown.min` degrees, and gives up if the bolt gets to `snug_torque`. In **rundown** it turns
until the bolt is snug. In **final** it turns to `target_torque`, and gives up if the joint lets go.

The judge sees only the curve and the recipe. It follows the torque's rise back down to the drag to
find `seated_at`, and `angle` is how far the bolt turned after that. The first verdict that fits
applies, and each window includes its ends.

| Verdict | The bolt |
|-|-|
| `already_tight` | was snug in less than 15 degrees |
| `not_seated` | never got snug, or seated after `rundown.max` |
| `cross_threaded` | took load before `rundown.min`, or more than `max_drag` before it seated |
| `stripped` | lost more than a fifth of its torque after it was snug |
| `torque_low` | ended below `torque.min` |
| `angle_low`, `angle_high` | turned less than `angle.min`, or more than `angle.max`, after it seated |
| `torque_high` | went above `torque.max` |
| `good` | did none of those |

A recipe may have up to 200 bolts, 10,000 Nm, and 36,000 degrees in each window.

## What's proved
Of the judge (src/judge.stet) and the wrench (src/wrench.stet), for every recipe and curve:
- A good bolt's torque, seat and angle are inside the recipe's windows, so the target torque at the
  wrong angle is a failure. The reported torque and peak are the curve's own.
- Wherever the seat is found, a bolt isn't good if it started out snug, took more than `max_drag`
  before `rundown.min` or more than `angle.max` degrees from its end, or lost more than a fifth of
  its torque once it was snug.
- The wrench never turns a bolt that has reached the target torque.

Of a part (src/parts.stet), whose fields no other module can write:
- A bolt takes a result exactly when it's loose and all the bolts before it in the pattern are good.
  That changes no other bolt, and adds one to the count only if it's good. So no bolt counts twice.
- The next bolt is the first in the pattern that isn't good.
- Loosening withdraws that bolt's result and no other.
- A part can be released exactly when every bolt's latest result is good and it isn't released
  already. In a released part, every bolt is good.

**Checked on every change,** which isn't saved otherwise: no event or curve is changed or removed, a
released part never changes, each change to a part adds to its history, and a new result is the
verdict on that bolt's latest stored curve.

**Only tested:** that the seat is found in the right place, that sound joints pass and each fault
gets its own verdict, that commands reach the right part and bolt, the text of the replies, stations
that act at once, and that confirmed changes survive a crash or a power failure.

## The code
In src/, talk.stet reads lines, protocol.stet parses them, and session.stet and queries.stet carry
them out. state.stet has the stored tables, and joints.stet makes up the joints. test/plant.stet runs
the built server with 50 stations, and with the largest recipe.
