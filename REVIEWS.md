# Reviews

## 2027-01-06, of e6728aa

One minor bug. No broken standing rule, panic or undocumented loss of readings was found.
In the short scenarios below, `;` separates lines.

### Bug: old news shows a dead gateway as online for longer than 11 seconds

    start brokers=2 gateways=1
    network repeat=100% delay=60s
    crash b2
    wait 60s
    crash g1
    crash b1
    restart b2
    wait 2s
    ask b2
    wait 20s
    ask b2

**Right answer:** g1 is offline by the second `ask`. README.md's limit, which the owner gave, is that
"old news may show a dead gateway as online for up to 11 seconds".

**What it did:** it said `g1 online, session 1 via b1, no readings` at both 62 s and 82 s. Asked every
100 ms, b2 showed g1 online for 21.5 s without a break, and for 42 s with `seed=70`. With just
`network late=30%`, 27 of seeds 1 to 100 passed the limit, and `seed=56` reached 19.5 s. The runs
named here all ended with g1 offline.

### Known gaps that could hurt a user, for the owner to decide

README.md or NOTES.md allows each of these. Unless one has its own `start`, it follows
`start brokers=1 gateways=1; wait 2s`. End each with `settle` and the running broker's `history`.

1. **A test alarm can outlive its wipe, even if it was taken while the link was cut.**
   `cut g1 b1; reading g1 smoke alarm; wipe g1; mend g1 b1` shows `smoke=alarm` in the history and as
   a stale value. The link had worked before, and no time passed before it was mended.
2. **A wipe can leave a `missing` line,** which the ticket says it shouldn't.
   `cut g1 b1; reading g1 smoke alarm; wait 1s; wipe g1; mend g1 b1; reading g1 door shut` shows
   `1 missing`. This is the open question in NOTES.md.
3. **A wipe can lose real readings and leave no sign.** `reading g1 a 1; wait 1s; cut g1 b1; wait 10s;
   reading g1 real 2; wipe g1; reading g1 a 3` shows `a=1` and `a=3` as numbers 1 and 2.
4. **So can a gateway that's down.** `crash g1; reading g1 smoke alarm; restart g1; reading g1 a 2`
   shows only `a=2`, as number 1.
5. **A busy sensor can push out a quiet one's only reading.** `start brokers=1 gateways=1 buffer=2;
   cut g1 b1; reading g1 door open; reading g1 a 1; reading g1 a 2; restart g1` shows `1 missing`,
   and no value for the door.
6. **An acknowledged reading can be left on just one dead broker.** `start brokers=2 gateways=1;
   cut b1 b2; wait 1s; reading g1 smoke alarm; wait 2s; crash b1; wipe g1; reading g1 door shut`
   shows `1 missing` at b2.

### What else was tried

- All the given cases, and 20,000 random scenarios that mix wipes, crashes, every link and network
  fault, and `buffer` and `keep` down to 1. A separate checker read every broker's answers and
  histories after each step. It looked for revived sessions, values that went back or were
  mislabeled, false or lost readings, reused numbers, and wrong answers after `settle`. All passed.
- Odd text (control characters, `=`, `#`, a byte order mark, CR LF, bad UTF-8 and a 20 MB value), a
  scenario cut short or reached by a link, extreme seeds and delays, no gateways, no running broker,
  and `chaos --script` piped into `run`. One quibble: `wait 0s` sends the messages that are waiting,
  though NOTES.md says that they leave when time moves.
- A million gateways (32 s and 814 MB for `wait 2s` and `ask`), a history of a million readings (10 s),
  and failovers and held acks with 100,000 buffered readings.
- Many sensors on a link that keeps failing are slow, but didn't take minutes. With one reading a
  second for a day, and `loss=100%` for 10 s of every 20, 2 sensors took 1 s, 5,001 took 8 s and 20,001
  took 26 s. The last took 1.3 s on a good network.

## 2027-01-06, of 1df698e

A second look at the same code, where the review above didn't go. It found two bugs of speed, in
which the answers are right but take minutes. It found no wrong answer, panic or undocumented loss of
readings. Each script below prints a scenario, to pipe into `tmp/main run`.

### Bug 1: after a held link and a failover, idle time stays slow, even once the network has settled

    echo start brokers=2 gateways=1 buffer=10000
    printf '%s\n' 'hold b1 b2' 'hold b2 b1'
    for i in $(seq 10000); do echo reading g1 level $i; echo wait 1s; done
    printf '%s\n' 'crash b1' 'wait 10s' 'crash g1' 'restart b1' 'wait 20s' settle 'wait 1w' ask

**Right answer:** about a second. In the last `wait` the faults are over, the brokers agree, the only
gateway is down, and nothing changes. README.md says that "a message costs little however many
readings it has". With `cut b1 b2` in place of the two holds, the answers are the same and the run
takes 0.9 s.

**What it did:** it took **247 s**, of which all but 0.3 s was the last `wait`. With the holds moved to
just before `crash b1`, so that they last only 30 s, it took 131 s. It happens with the default
`buffer` and `keep` too: 100 gateways that each took a reading a second for an hour, and all
crashed, with `wait 1d` at the end, took 263 s, against 9.5 s with the cut. `network late=30% loss=10%`
in place of the holds didn't set it off in 16 runs.

### Bug 2: a link that works one way makes every second slow, if a gateway has many sensors

    echo start brokers=2 gateways=1
    for v in 1 2; do
      seq -f "reading g1 s%g $v" 20000
      printf '%s\n' 'wait 3s' 'restart g1' 'reading g1 door open' 'wait 3s' 'hold b1 b2'
    done
    printf '%s\n' 'wait 1d' 'ask b1'

**Right answer:** about a second. No reading is taken in that day, and only two earlier sessions have
values. The ticket on last values says that "a gateway with thousands of sensors must stay quick".
With `cut b1 b2` in place of the hold, the output is the same and takes 0.5 s. With no fault it takes
0.5 s too.

**What it did:** it took **146 s**. The held messages aren't what's slow: in a like run with 5,000
sensors and `wait 1h`, a link that loses them (`cut b1 b2; release b2 b1`) took the same 1.5 s as the
hold, against 0.1 s with no fault.

### More known gaps that could hurt a user, for the owner to decide

README.md or NOTES.md allows each of these. They follow
`start brokers=2 gateways=1; reading g1 smoke clear; wait 3s`.

7. **A gateway's last readings can be lost with no `missing` line,** and those may be the ones that
   say why it died. After `cut b1 b2; reading g1 smoke alarm; wait 2s; crash b1; crash g1; settle;
   history b2 g1`, the brokers "agree" on a stale `smoke=clear`, and the history ends at 1, although
   b1 had acknowledged the alarm.
8. **A broker that's cut off from its peers gives old answers with no warning.** After
   `cut b1 b2; reading g1 smoke alarm; wait 8s; ask b2`, it says `current: smoke=clear`. Five seconds
   later it calls g1 offline, while b1 shows it online with the alarm.

### What else was tried

- Memory (rule 13): 40,000 and then 400,000 readings on 20 sensors, on a good, faulty or dead network,
  with a broker down, and with constant restarts, wipes or new `start`s. It stayed at 14 MB in each.
  Three `start`s of a million gateways in a row peaked at 793 MB.
- Over 20,000 storms in other shapes: 12 brokers, 40 gateways with `buffer` and `keep` of 1, and
  lengths from 4 s to 6 h. Also 999 of 1000 brokers down, 100 brokers with 1000 gateways and every
  message late, and an hour with one link of three cut, or with acks lost. Every `settle` passed, and
  the answers after those hours were right.
- Odd times (`1ns`, `.5s`, `1m30s`, `1y`), bad and repeated `chaos` options, the last seed, a folder or
  no such file as the scenario, a scenario replaced or appended to while in use, and lines that
  arrive slowly through a pipe. All were played or refused sensibly. One quibble: output to a full
  disk ends with a plain message but exit code 101, which README.md doesn't list.
- A day of recorded heartbeats, acks or gossip replayed at once, with up to 5,000 sensors and hourly
  restarts, and 5,000 wipes or broker restarts after 20,000 sensors. Each settled in under 3 s.
  Asking for one sensor's history after each of 20,000 readings took 17 s.
- Both bugs and both gaps again, with a new build on another machine. Bug 1 took 237 s and bug 2 took
  395 s, against 0.6 s and 0.4 s with the cuts.
