# Bolt Tightening Controller

This program gives a plant's quality inspectors a record that every bolt was tightened properly. It's a
TCP server that plays an electric wrench and its controller. A station selects a part, positions the
tool and pulls the trigger. The server makes up a joint, tightens it in stages, judges the curve of
torque against angle, and replies with a verdict and the next bolt. It releases a part only when every
bolt is good, and keeps every verdict and curve on disk for good.

## Running it
Build the server and start it. These flags make the example repeatable, so long as its data folder is
new:

    stet build
    tmp/main --listen 127.0.0.1:9000 --data tmp/pump-example --seed 1 \
      --joint sound --joint hard --joint sound --joint sound --joint sound

Connect with any line-based client, such as `nc 127.0.0.1 9000`, and type the lines marked `>`. The
station gives its name and begins a water pump, whose bolts go in the order 1, 3, 2, 4. A second pull on
a good bolt doesn't count:

    > STATION line-1
    OK station=line-1
    > SELECT P100 water-pump
    OK part=P100 recipe=water-pump done=0/4 next=1
    > POSITION 1
    OK bolt=1 done=0/4 next=1
    > TRIGGER
    OK bolt=1 attempt=1 verdict=good torque=25.23 peak=25.23 seated_at=1168 angle=62 stage=final done=1/4 next=3
    > TRIGGER
    ERR already_done

Bolt 3 reaches its torque at too small an angle, so it fails. The station loosens it and tries again:

    > POSITION 3
    OK bolt=3 done=1/4 next=3
    > TRIGGER
    NOK bolt=3 attempt=1 verdict=angle_low torque=25.84 peak=25.84 seated_at=981 angle=29 stage=final done=1/4 next=3
    > RELEASE
    ERR incomplete
    > LOOSEN
    OK loosened=3 done=1/4 next=3
    > TRIGGER
    OK bolt=3 attempt=2 verdict=good torque=25.24 peak=25.24 seated_at=1046 angle=60 stage=final done=2/4 next=2

Once the last two bolts are good, the part can be released:

    > POSITION 2
    OK bolt=2 done=2/4 next=2
    > TRIGGER
    OK bolt=2 attempt=1 verdict=good torque=25.38 peak=25.38 seated_at=974 angle=57 stage=final done=3/4 next=4
    > POSITION 4
    OK bolt=4 done=3/4 next=4
    > TRIGGER
    OK bolt=4 attempt=1 verdict=good torque=25.40 peak=25.40 seated_at=1045 angle=59 stage=final done=4/4 next=-
    > RELEASE
    OK released=P100

An inspector, on any connection, can then see the part's limits and each bolt's latest result:

    > REPORT P100
    OK lines=5 part=P100 recipe=water-pump released=yes done=4/4 next=-
    recipe=water-pump pattern=1,3,2,4 rundown=720..1440 max_drag=2.00 snug_torque=6.00 target_torque=25.00 torque=23.00..27.00 angle=40..80
    bolt=1 attempts=1 verdict=good torque=25.23 peak=25.23 seated_at=1168 angle=62
    bolt=2 attempts=1 verdict=good torque=25.38 peak=25.38 seated_at=974 angle=57
    bolt=3 attempts=2 verdict=good torque=25.24 peak=25.24 seated_at=1046 angle=60
    bolt=4 attempts=1 verdict=good torque=25.40 peak=25.40 seated_at=1045 angle=59

| Flag | What it does |
|-|-|
| `--listen ADDRESS` | Says where stations connect |
| `--recipes FILE` | Reads the recipes from this file, in place of recipes.json |
| `--data FOLDER` | Keeps the records in this folder, in place of data/ |
| `--joint KIND` | Adds a kind of joint to meet in turn. With none, joints are random, and 85% are sound |
| `--seed NUMBER` | Makes the joints repeatable |

A recipe gives the order of a part's bolts, which is its pattern, and the limits that they're judged by.
The server reads its recipes once, at startup, and doesn't start if the file is invalid.

The kinds of joint are `sound`, `cross-threaded`, `stripped`, `already-tight`, `hard` (too stiff) and
`soft` (too yielding). A restart carries on from the last joint, so use an empty data folder to meet the
same ones again.

Records from earlier versions still open. Versions from before a part could have several holds can't
read this one's records, so keep a copy of the data folder if you may go back.

There's no sign-in or encryption, so listen only where the plant's own stations can connect.

## What you can rely on
The compiler proves these rules, for every recipe and whatever the stations do:
- Bolts are tightened in the pattern's order, and no bolt counts twice.
- A bolt is good only if its torque, and its angle from the seat that was found, are within its recipe's
  limits. So reaching the target torque at the wrong angle is a failure.
- A part is released only when every bolt's latest result is good and it isn't on hold. Loosening a
  bolt withdraws its result.
- Each change to a part is in its history, no event or curve is changed or removed, and a released or
  scrapped part never changes.

It's only tested that a noisy joint gets the verdict of its kind, that a command reaches the right part
and gets the right reply, and that the records survive a crash or a failing disk.
[What's proved](#whats-proved) and [What's only tested](#whats-only-tested) have the whole account.

## The protocol
A command is one line of words. Torques are in newton meters, angles are in degrees, and a dash
means that there's no value. A name or a serial number has 1 to 64 letters, digits, `.`, `-` or `_`.
A hold stops all work on a part until it's resumed or scrapped, as [Holding a part](#holding-a-part)
explains.

| Command | What it does |
|-|-|
| `STATION name` | Says who is working. It comes before any change |
| `SELECT serial recipe` | Begins a part, or goes on with one |
| `REASSIGN recipe` | Gives the part that recipe as RECIPES now lists it, if no bolt has a result |
| `POSITION bolt` | Puts the tool on a bolt |
| `TRIGGER` | Tightens that bolt, if it's loose and next in the pattern |
| `LOOSEN` | Loosens that bolt, and withdraws its result |
| `RETIGHTEN` | Loosens that bolt and tightens it again, in one step |
| `RELEASE` | Releases the part, if every bolt is good |
| `HOLD serial reason` | Adds a hold to a part, even if every bolt is good |
| `RESUME serial reason [hold]` | Ends one hold, unless this station has tightened one of the part's bolts |
| `SCRAP serial reason` | Scraps a held part for good, which ends all of its holds |
| `RECIPES` | Lists the recipes |
| `PARTS [after]` | Lists the parts by serial number |
| `HOLDS [after]` | Lists the parts that are held now, with who began the oldest hold of each, and when |
| `REPORT serial` | Lists the part's limits, and each bolt's latest result |
| `HISTORY serial [after]` | Lists all that was done to the part, with the station and the time |
| `CURVE serial bolt [attempt]` | Lists the torque at each degree, of the latest attempt by default |

A reply begins with `OK`, with `NOK` for a bolt that was tightened and failed, or with `ERR` and a
word from the table below. A listing begins `OK lines=N`, and N lines follow. PARTS, HOLDS
and HISTORY give 1,000 at a time, so after `more=yes`, ask again with the last serial or event number.
Commands may be sent together. They run in order, and each is answered before the next one starts.

### Refusals
A refused command changes no record, and isn't in the part's history.

| After `ERR` | What it means |
|-|-|
| `no_station` | The station hasn't given its name |
| `no_part` | The station hasn't selected a part |
| `no_position` | The station hasn't put the tool on a bolt |
| `unknown_recipe` | RECIPES lists no such recipe |
| `unknown_part` | No part has that serial number |
| `unknown_bolt` | The part has no bolt with that number |
| `wrong_recipe` | The part's recipe isn't the one that the station selected it by |
| `already_done` | The bolt has a good result |
| `loosen_first` | The bolt has a bad result, or a part that's to be reassigned has any result |
| `out_of_order` | A bolt that comes before it in the pattern isn't good yet |
| `not_tightened` | The bolt has no result to withdraw |
| `incomplete` | Some bolt isn't good, so the part can't be released |
| `released` | The part has been released for good. It can be inspected, but not selected or changed |
| `held` | The part is held. To a HOLD, it's already held for that reason |
| `scrapped` | The part has been scrapped for good |
| `not_held` | The part has no hold to end, or not the one that was named |
| `which_hold` | The part has several holds, and the RESUME named none |
| `own_work` | The station has tightened one of the part's bolts, so it can't resume it |
| `no_curve` | The bolt has had no such attempt |

The server hangs up after three other errors. `ERR syntax` means that the line is too long or isn't a
command, `ERR busy` that there's no room for another connection, and `ERR storage` that the server
couldn't reach its records.

### Doing a bolt over
RETIGHTEN does a good or a bad bolt over, as its next attempt, and the new result replaces the old one
even if it's worse. Its reply is as TRIGGER's, and the tool stays on the bolt. It adds one event, like
TRIGGER's but with `action=retightened`, which stands for the loosening too. It's refused wherever
LOOSEN would be, with the same word, and then with `out_of_order` if an earlier bolt in the pattern
isn't good. A refused one changes nothing, and uses up no joint. It counts as a tightening wherever
this page speaks of one.

### Changing a part's recipe
REASSIGN corrects a mistaken SELECT, or takes up a recipe's corrected limits under the same name.
Loosen every bolt first. Its reply is as SELECT's, and its refusals, in order, are `no_part`,
`wrong_recipe`, `released`, `held` or `scrapped`, `unknown_recipe` and `loosen_first`. Unless the part
had that very recipe, its history gains `action=reassigned to=NEW from=OLD` and the old limits, by
which the earlier verdicts can be checked. Attempts go on counting, and CURVE still has the curves of
a bolt that the new recipe lacks. Another station that has the part by its old recipe's name gets
`wrong_recipe` from POSITION, TRIGGER, LOOSEN, RETIGHTEN, RELEASE and REASSIGN, and can SELECT it
again.

A refused REASSIGN changes no record, but like a refused SELECT it leaves the station with no part,
whatever the refusal. So the commands that were sent behind it can't turn a bolt under the old recipe.

### A lost reply or a failing disk
After `ERR storage` or a lost reply, a change may or may not have been saved. If its command was sent
alone, after the last reply, REPORT tells which: a listing waits for every change that the server has
begun. Commands that were sent together may still be carried out after their connection has closed, so a
listing can miss those that the server hasn't begun.

While the disk is failing, a listing shows what's known to be saved, and a change that got `ERR storage`
may still appear after a restart. For as long as it could, every listing's first line ends
`storage=failing`, after all else. That has stopped by the time the disk has recovered and a change has
been saved. A refusal has no such warning, so after `ERR storage`, check an `unknown_part` by PARTS and
a `no_curve` by REPORT.

## Holding a part
A station holds a part with HOLD. A bad verdict can hold it too, if its recipe has either or both of
the fields `hold_on` and `max_failures`. The shipped recipes have neither. This file has one recipe,
with both:

    [
      {
        "name": "clamp",
        "pattern": [1, 2],
        "rundown": { "min": 720, "max": 1440 },
        "max_drag": 2,
        "snug_torque": 6,
        "target_torque": 25,
        "torque": { "min": 23, "max": 27 },
        "angle": { "min": 40, "max": 80 },
        "hold_on": ["stripped", "cross_threaded"],
        "max_failures": 2
      }
    ]

`hold_on` lists one or more different bad verdicts, and `max_failures` is a whole number from 1 to 99.
With any other value, even `null`, the server exits with 2. They come last wherever a recipe's limits
are shown, as in `hold_on=stripped,cross_threaded max_failures=2`.

A bad verdict holds the part if it's in the `hold_on` of the part's own recipe, and is then the hold's
reason. Otherwise it does if that bolt has now had `max_failures` bad verdicts or more, and the reason
is `max_failures`. Failures count over the part's whole history, under any recipe, and nothing resets
them. A RETIGHTEN counts as a TRIGGER does, for `hold_on`, `max_failures` and `own_work`.

To see a hold from start to end, save that file as tmp/clamp.json. Stop the first example's server, and
start one that reads the file:

    tmp/main --listen 127.0.0.1:9000 --recipes tmp/clamp.json --data tmp/clamp-example --seed 1 \
      --joint sound --joint stripped

Then open two connections, for the stations line-1 and qa:

    line-1> STATION line-1
    OK station=line-1
    line-1> SELECT P200 clamp
    OK part=P200 recipe=clamp done=0/2 next=1
    line-1> POSITION 1
    OK bolt=1 done=0/2 next=1
    line-1> TRIGGER
    OK bolt=1 attempt=1 verdict=good torque=25.23 peak=25.23 seated_at=1168 angle=62 stage=final done=1/2 next=2
    line-1> POSITION 2
    OK bolt=2 done=1/2 next=2
    line-1> TRIGGER
    NOK bolt=2 attempt=1 verdict=stripped torque=8.87 peak=11.55 seated_at=981 angle=38 stage=final done=1/2 next=2 hold=stripped
    line-1> LOOSEN
    ERR held
    line-1> RESUME P200 fine
    ERR own_work

    qa> STATION qa
    OK station=qa
    qa> HOLDS
    OK lines=1 more=no
    part=P200 recipe=clamp released=no done=1/2 next=2 hold=stripped station=line-1 at=2027-01-07T20:44:02.628Z
    qa> RESUME P200 insert-fitted
    OK resumed=P200

    line-1> LOOSEN
    OK loosened=2 done=1/2 next=2
    line-1> TRIGGER
    OK bolt=2 attempt=2 verdict=good torque=25.24 peak=25.24 seated_at=1046 angle=60 stage=final done=2/2 next=-
    line-1> RELEASE
    OK released=P200

A reason has the form of a name. HOLD, RESUME and SCRAP each add an event, such as
`action=held reason=audit`, and change no result and no station's part or position. Their refusals, in
order, are `no_station`, `unknown_part`, `released`, `scrapped`, and `held` for HOLD or `not_held` for
the others. RESUME can then get `which_hold`, and last `own_work`, if the station's name is on any of
the part's tightenings.

A part can have several holds, and stays held until every one has ended. A HOLD gets `held` only if its
reason is already in force, whether a verdict or a HOLD began it. `RESUME P1 passed audit` ends only the
hold for `audit`, and gets `not_held` if that isn't in force. Its event ends `ended=audit`.

Without that last word, RESUME ends the part's only hold, and gets `which_hold` if there are more. **It
can then end a newer hold than its sender meant,** if the hold that they saw has ended and another has
begun, as when a RESUME is repeated after a lost reply. So name the hold.

SELECT, TRIGGER, LOOSEN, RETIGHTEN, RELEASE and REASSIGN get `held` or `scrapped` where a released part
gets `released`. The part can still be inspected. Its line in PARTS, and REPORT's first line, end
`scrap=REASON`, or with the reasons in force, oldest first, as in `hold=audit,cracked`. HOLDS has one line
for each part, with the station and time of the first reason. The event of a tightening that held the
part ends `hold=REASON`.

## How a bolt is judged
The wrench runs three stages, and `stage=` is the one in which it stopped. In **engage** it turns
through `rundown.min` degrees, and gives up if the bolt gets to `snug_torque`. In **rundown** it turns
until the bolt is snug. In **final** it turns to `target_torque`, and gives up if the joint lets go.
Its motor stalls halfway from `target_torque` to `torque.max`, so a stiff joint can cut the last
degree short, and this wrench never causes `torque_high`.

The judge sees only the curve and the recipe. It follows the torque's rise back down to the usual
drag, which is the median of the run down, to find `seated_at`. `angle` is how far the bolt turned
after that. The first verdict that fits applies, and each window includes its ends.

| Verdict | The bolt |
|-|-|
| `already_tight` | was snug in less than 15 degrees |
| `not_seated` | never got snug, or seated after `rundown.max` |
| `cross_threaded` | took load before `rundown.min`, or more than `max_drag` before it seated |
| `stripped` | lost more than a fifth of its torque after it was snug |
| `torque_low` | ended below `torque.min` |
| `angle_low`, `angle_high` | turned less than `angle.min`, or more than `angle.max`, after it seated |
| `torque_high` | went above `torque.max` |
| `good` | did none of those |

After the seat, only the curve's ends, its peak and a fall count. So a bolt that yields can pass: a
water pump's bolt that gets to 23 Nm in 5 degrees, and then stretches for 55 more, is good.

A recipe may have up to 200 bolts, 10,000 Nm, and 36,000 degrees in each window. The wrench reads to
0.01 Nm once a degree, and the server refuses a recipe under which that can't tell the joints apart:
- `rundown.min` must be at least 15, and at least 2 × `angle.max` × `max_drag` / `target_torque`.
- `angle.min` must be at least 4 × `target_torque` / (`torque.min` − `snug_torque`).
- `angle.min`, `angle.max` − `angle.min` and `rundown.max` − `rundown.min` must each be at least 5 × N.
  With torques in newton meters, and each result rounded up to a whole number:
  - R is `snug_torque` / (`snug_torque` − `max_drag`).
  - N is R × `angle.max` / (50 × (`target_torque` − `max_drag`)), and at least 1.

  For the water pump, R is 6 / 4, so 2, and N is 2 × 80 / (50 × 23), so 1: each needs 5 degrees. With
  a `max_drag` of 5.9, R is 60 and N is 60 × 80 / (50 × 19.1), so 6: each needs 30.

The server then exits with 2. Its message names each such recipe, and gives the least `rundown.min` or
`angle.min` that it needs with the other fields as they are. It gives the third limit too, exactly when
putting those values in wouldn't be enough:

    error: recipes: the wrench couldn't tell the joints apart. In bracket, angle.min must be at least 7 to follow the torque's rise.

## What's proved
The proofs are about calls that return. None says that the server can't panic.

Of the judge (src/judge.stet), for every recipe and curve:
- Given the seat that it reports, the verdict is the first in the table above that fits. So a bolt
  with no fault passes, and the target torque at the wrong angle is a failure. The reported torque
  and peak are the curve's own.
- Wherever the seat is found, a bolt isn't good if it was snug in less than 15 degrees, or lost more
  than a fifth of its torque once it was snug. Nor is it good if it went above `max_drag` too soon:
  before `rundown.min`, or with more than `angle.max` degrees still to turn.
- The seat is never put before a degree of the run down that had no more than the usual drag. So a
  bolt that turned that freely less than `angle.min` degrees from its end isn't good.
- If the drag is steady and within `max_drag`, and the torque then rises in a straight line to snug or
  beyond, the seat is found to the degree, and the bolt is good exactly when its true seat, angle and
  torque are in their windows. The run down has to last 15 degrees, and as long as that line takes to
  rise by `max_drag`, and the line has to add the same number of hundredths at each degree.

On any other curve the seat is an estimate, within the limits above. That includes nearly every curve
that this server makes, since its joints are noisy.

Of the wrench (src/wrench.stet), for every recipe and joint:
- It never turns a bolt that has reached the target torque or got snug before `rundown.min`, and no
  reading is above `torque.max`.
- It stops short of the target only if the bolt is snug too early, lets go or turns too far.

Of a recipe (src/recipes.stet): the check at startup passes exactly when each recipe meets the three
limits above. For the third, the proof uses the code's own figure, and it's only tested that this is
5 × N.

Of a part (src/parts.stet), whose fields no other module can write. An open part is one that isn't
released, held or scrapped:
- A bolt takes a result exactly when its part is open, it's loose and all the bolts before it in the
  pattern are good. That changes no other bolt, and adds one to the count only if it's good. So no
  bolt counts twice.
- The next bolt is the first in the pattern that isn't good.
- Loosening withdraws that bolt's result and no other.
- A part can be released exactly when it's open and every bolt's latest result is good. In a released
  part, every bolt is good, and it's neither held nor scrapped.
- A part can take another recipe exactly when it's open and no bolt has a result.
- A part takes a hold exactly when it isn't released or scrapped, and has none for that reason. The new
  hold comes last, and the others stay.
- It can be resumed exactly when the hold that's named is in force, or none is named and it has just
  one. That ends this hold and no other, so the part stays held if it had more.
- It can be scrapped exactly when it's held.

Of every change that the server makes to its records (src/state/rules.stet). These are also
checked as it runs, and a change that broke one wouldn't be saved:
- No event or curve is changed or removed, and no part is removed. A released or scrapped part never
  changes.
- A part's recipe changes only with a `reassigned` event, which has the new name and all of the old
  limits.
- Each change to a part adds one event to its history, which tells just what was done: that it was
  begun, reassigned, held, resumed, scrapped or released, which bolt was loosened, or which was
  tightened or retightened and with what result and hold. No event is added without that change, though
  a retightening may repeat the result that its bolt had. No curve is added without its event.
- A result goes only by a loosening or a retightening of its bolt, and a bolt gets one only while all
  the bolts before it in the pattern are good.
- A new result is the verdict, by the part's recipe, on the curve that's stored with it as that bolt's
  next attempt. No result stands when the recipe changes, so each one that stands was judged by the
  recipe that the part has now.
- While a part is held, its results and recipe don't change, and it isn't released.
- A new verdict holds its part exactly when the part's recipe calls for that, given the bad verdicts
  that its history has for that bolt, and with the reason described above.
- A hold ends only with a `scrapped` event, or a `resumed` one from a station whose name is on none of
  the part's tightenings. That ends just the hold that it names, or else the part's only one.
- A hold joins the list of holds with its event's station and time, and leaves it when it ends. Nothing
  else changes that list.

Of each kind of change (src/state/changes.stet), once it's been given its part, bolt, station and time:
- It changes no other part, and its event has that bolt, station and time, and any reason.
- Beginning a part, reassigning, tightening, loosening and releasing are accepted exactly when the
  part's rules above allow, the station named the recipe that the part has, and any new recipe is
  listed.
- A new or reassigned part gets the listed recipe of the name that was asked for. Reassigning it to the
  very recipe that it has records nothing.
- Retightening is accepted exactly when the part is open, the station named the recipe that it has, the
  bolt has a result, and all the bolts before it in the pattern are good. It uses up one joint, leaves
  the bolt with its new result, and changes no other bolt.
- Holding, resuming and scrapping are accepted exactly when the part exists and its rules allow, except
  that a station can't resume a part that was tightened under its name.
- A refused retightening, reassignment, hold, resume or scrap leaves the records as they were, and uses
  up no joint.

The proofs about records assume that the store's tables work. They say nothing of the disk, or of what
was saved by an earlier version. They know a station only by the name that it gave, so one that gives
another name can resume its own work.

Of a station (src/session.stet): a refused SELECT or REASSIGN leaves it with no part. With no part it
tightens and loosens nothing, and only a SELECT gives it one.

Of a connection (src/talk.stet): a reply that's queued is sent before the next command is carried out.

## What's only tested
- That each kind of generated joint, with its noise, gets its own verdict under any recipe that the
  server accepts, and that a cross-threaded, stripped or tight one is never good under any recipe at
  all. Both are tried on generated recipes.
- That the server exits when a recipe fails the check at startup, and the message with its values.
  Likewise that it exits on a bad `hold_on` or `max_failures`.
- That HOLDS gives the list of holds in order, a page at a time, with each part's oldest hold, and the
  word by which a verdict's hold is known.
- That an earlier version's records open with their holds. test/one-hold has some.
- That a refused SELECT, TRIGGER, LOOSEN or RELEASE leaves the records as they were.
- The order of refusals, that a station remembers the name that it selected its part by, and that
  POSITION refuses an old one.
- That a stored curve is what the wrench read from its joint, under the part's own recipe.
- That a command reaches the right part and bolt with the right station and time, an event's `stage`,
  that each command gets a reply, and the text of replies and listings. src/session.tests compares the
  whole server with a model.
- Stations that act at once, that confirmed changes survive a crash or a power failure, and that a
  listing tells what became of a command that was sent alone, if its reply was lost.
- That a listing which a failing disk could later contradict says `storage=failing`.
- That a crash or a failing disk leaves all of a RETIGHTEN saved or none of it, and that it gets the
  very reply that a LOOSEN and a TRIGGER would.

## The code
To check a change, run `stet prove --thorough` and then `stet test --thorough --scripts`.

| In src/ | What's there |
|-|-|
| main.stet, talk.stet, protocol.stet | Starting the server, reading lines and parsing them |
| session.stet, queries.stet | Carrying out a station's commands, and an inspector's |
| replies.stet, refusal.stet | The words of replies and refusals |
| recipes.stet, units.stet, verdicts.stet | Recipes and their check at startup, quantities, and the verdicts |
| joints.stet, wrench.stet, judge.stet | Making up a joint, tightening it and judging its curve |
| parts.stet, events.stet | One part's rules, and what each event in its history means |
| state.stet, state/ | The stored tables, the changes to them, and the rules of every change |

Each module's tests are beside it. src/main.tests covers startup, and src/scenes/ runs the whole server
on a simulated network and disk, with a file for each subject. src/model.tests compares the records with
a plain model, and src/session.tests does that for the whole server. test/plant.stet runs the built
server with 50 stations, with the largest recipe and listings, and with 500 hubs that hold on a stripped
thread.
