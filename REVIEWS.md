# Reviews

## 2027-01-06, of e6728aa

One minor bug. No broken standing rule, panic or undocumented loss of readings was found.
In the short scenarios below, `;` separates lines.

### Bug: old news shows a dead gateway as online for longer than 11 seconds

    start brokers=2 gateways=1
    network repeat=100% delay=60s
    crash b2
    wait 60s
    crash g1
    crash b1
    restart b2
    wait 2s
    ask b2
    wait 20s
    ask b2

**Right answer:** g1 is offline by the second `ask`. README.md's limit, which the owner gave, is that
"old news may show a dead gateway as online for up to 11 seconds".

**What it did:** it said `g1 online, session 1 via b1, no readings` at both 62 s and 82 s. Asked every
100 ms, b2 showed g1 online for 21.5 s without a break, and for 42 s with `seed=70`. With just
`network late=30%`, 27 of seeds 1 to 100 passed the limit, and `seed=56` reached 19.5 s. The runs
named here all ended with g1 offline.

### Known gaps that could hurt a user, for the owner to decide

README.md or NOTES.md allows each of these. Unless one has its own `start`, it follows
`start brokers=1 gateways=1; wait 2s`. End each with `settle` and the running broker's `history`.

1. **A test alarm can outlive its wipe, even if it was taken while the link was cut.**
   `cut g1 b1; reading g1 smoke alarm; wipe g1; mend g1 b1` shows `smoke=alarm` in the history and as
   a stale value. The link had worked before, and no time passed before it was mended.
2. **A wipe can leave a `missing` line,** which the ticket says it shouldn't.
   `cut g1 b1; reading g1 smoke alarm; wait 1s; wipe g1; mend g1 b1; reading g1 door shut` shows
   `1 missing`. This is the open question in NOTES.md.
3. **A wipe can lose real readings and leave no sign.** `reading g1 a 1; wait 1s; cut g1 b1; wait 10s;
   reading g1 real 2; wipe g1; reading g1 a 3` shows `a=1` and `a=3` as numbers 1 and 2.
4. **So can a gateway that's down.** `crash g1; reading g1 smoke alarm; restart g1; reading g1 a 2`
   shows only `a=2`, as number 1.
5. **A busy sensor can push out a quiet one's only reading.** `start brokers=1 gateways=1 buffer=2;
   cut g1 b1; reading g1 door open; reading g1 a 1; reading g1 a 2; restart g1` shows `1 missing`,
   and no value for the door.
6. **An acknowledged reading can be left on just one dead broker.** `start brokers=2 gateways=1;
   cut b1 b2; wait 1s; reading g1 smoke alarm; wait 2s; crash b1; wipe g1; reading g1 door shut`
   shows `1 missing` at b2.

### What else was tried

- All the given cases, and 20,000 random scenarios that mix wipes, crashes, every link and network
  fault, and `buffer` and `keep` down to 1. A separate checker read every broker's answers and
  histories after each step. It looked for revived sessions, values that went back or were
  mislabeled, false or lost readings, reused numbers, and wrong answers after `settle`. All passed.
- Odd text (control characters, `=`, `#`, a byte order mark, CR LF, bad UTF-8 and a 20 MB value), a
  scenario cut short or reached by a link, extreme seeds and delays, no gateways, no running broker,
  and `chaos --script` piped into `run`. One quibble: `wait 0s` sends the messages that are waiting,
  though NOTES.md says that they leave when time moves.
- A million gateways (32 s and 814 MB for `wait 2s` and `ask`), a history of a million readings (10 s),
  and failovers and held acks with 100,000 buffered readings.
- Many sensors on a link that keeps failing are slow, but didn't take minutes. With one reading a
  second for a day, and `loss=100%` for 10 s of every 20, 2 sensors took 1 s, 5,001 took 8 s and 20,001
  took 26 s. The last took 1.3 s on a good network.
