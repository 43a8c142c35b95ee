# Reviews
Each review describes the code as it was then. Of their bugs, the third review's last two are still
open, and its first is mended only as far as README.md says, under "When memory is short".

## 2027-01-06, at 9d3958a: three bugs
I read the code and its claims, and ran the built server. These showed nothing wrong:
- Odd JSON, names, ids and timeouts, and a web request.
- Callers that were silent, half closed, or streaming split lines, each for over a minute.
- Six callers at once, who sent 2.6 million random chained calls, with waits, `each`, `get_parent`,
  removals, releases and resets. I checked that each had one answer, and checked the order on each
  target, the causes passed on, the types and the releases.
- Boards of 990,000 cards, filling memory with cards at limits from 16 to 120 MB, and a shutdown
  during a wait, with a restart.

### 1. Callers are reset because of what others hold, and then nobody can connect
**Input.** Run with `STET_MEMORY=128M`. A board has 32 columns of cards named "x", with 1,022 in one
and 1,023 in each of the others, and an empty column Extra. Ann holds just the board and one card.
Each of 34 other callers opens the board, finds the 32 columns, and calls `cards` on each. It keeps
the lists, and releases the cards' handles. Memory isn't short yet, as a `rename` succeeds. Then:
- (a) each of the 34 sends `wait_for_column("New", 3600000)`, and Bo adds that column; or
- (b) each of the 34 in turn sends `find_column("Extra")`.

**Right answer.** Each call succeeds or fails with `over_limit`, and nobody is reset, since all keep
to the protocol and read their replies (NOTES.md, rule 8). A newcomer is served, or is told `full`.

**What it did.** In (a), the add and the waits succeeded. Twenty seconds later, Ann's `get_parent`
on her card got her reset with no closing line, so she lost her handles. A new connection was reset
too, and one got in after three holders had left. In (b), two of the 34 were reset. For each reset,
the server logged the panic "the shared state can't grow, because the process is near its memory
limit". It also happened at 256 MB, when a move ended 75 callers' waits.

The size matters. Each caller above holds 32,768 objects, and with 1,000 cards in a column, (b) went
well.

### 2. Held calls on different lists take minutes, and can stop everyone for ten seconds
**Input (a).** A board has 330 columns of 3,000 cards. Ann keeps each column's list, and a handle to
its last card. For each column she sends a `wait_for_column` with a new name, `move_to` with that
result on the last card, and `get_name` on each of the list. That's 990 calls. Bo adds the awaited
columns in order, each after Ann has read the three answers for the one before.

**Input (b).** Columns A and B have 10,000 cards each. Ann lists A once. She lists B 500 times,
removes its first card after each, and keeps all the lists. Then she sends these 985 calls:
- `wait_for_column("Soon", 3600000)`, `get_name` on its result, and the same wait for "Never";
- `move_to` with Never's result on each of A's list, and `get_name` on each of that list 480 times;
- `move_to` with Never's result on B's last card, and `get_name` on each of B's 500 lists, newest
  first.

Last, she adds the column Soon.

**Right answer.** It's all within the quotas, so it should be answered in a second or two. With each
column's first card in place of its last, (a) takes 0.7 s. A waiting chain holds up nobody else, and
every call gets an answer (NOTES.md, rules 4 and 6).

**What it did.** (a) took 122 s, and a bystander's `get_name` took up to 1.3 s. With 300 columns of
300 cards it took 8.6 s, against 0.2 s. In (b), taking in the calls took 18 s. Adding Soon then held
up the bystander for 10 s, until Ann was reset for her processor time, with no closing line.

### 3. When others have made memory short, a caller that sends 2 MB ahead is reset
**Input.** Run with `STET_MEMORY=128M`. Other callers hold calls of `rename`, with 8,000 bytes of
text each, on the result of a long wait, until one is refused. Ann has set her socket's send and
receive buffers to 64 KB, and holds a column with a 256-byte name. In one blocking write of 1.9 MB,
she sends 22,000 calls of `get_name` on it, each followed by its `forget`. Then she reads.

**Right answer.** She gets 22,000 names. NOTES.md says, with no exception, that "a caller may send
4 MB ahead of the replies that it has read", and that what others hold never gets her reset. Without
the other callers, a write of 3.98 MB is answered in under a second.

**What it did.** Her write never finished, and she was reset after 61 s. The same happened to 3.5 MB
with buffers of 256 KB. A write of 1 MB went through, as did 3.5 MB with the system's own buffer
sizes, which may grow to 32 MB here.

### For the owner to decide
README.md or NOTES.md allows each of these. I saw each one, and it could hurt a user.
- **A card added beside another can vanish, though every call says `ok`.** Bo removes a column and
  still holds it. Ann, who holds one of its cards, sends README.md's `get_parent` and `add_card`.
  Both succeed, but the new card is on no board, and goes when they let go. Once they have, the same
  `get_parent` fails with `removed`. So her answer depends on what Bo holds, which she can't see.
  This is NOTES.md's second open question.
- **A call with `each` on parents runs once for each child.** `add_card` on the parents of two cards
  in one column added two cards there. This is the first open question.
- **A caller that has gone can still remove a board.** One sent `wait_for_board("Later", 60000)` and
  `remove` on its result, and closed. Three seconds later Ann made that board, and it was removed at
  once. An earlier ticket accepted this, and that there's no sign-in and a restart loses everything.
- **A caller with 1,000 unanswered calls can't send the call that they're waiting for.** It fails
  with `over_limit`, and there's no way to cancel a wait.

## 2027-01-06, at ba28730: two more bugs
The code is the same as above. I read it, and ran the built server where that review hadn't, mostly
on what happens after callers let go. These showed nothing wrong:
- First lines with names that look like HTTP, and lines that end in CRLF.
- 25,000 calls sent ahead through small buffers, and then a half close, half a line or a bad line.
- 40,000 connections that each began a wait and were reset, and one that left holding 900,000 cards.
- Waits of 55 to 130 s, some for a slow reader. All ended on time.
- Filling memory with cards at limits from 128 to 200 MB, and removing the board to make room.

### 1. Callers that have released and forgotten everything keep memory short for everyone
**Input.** The limit is 128 MB. A board has 60 columns of 1,000 cards named "x", and the server uses
11 MB. Callers connect one after another. Each opens the board, finds each column and calls `cards`
on it, forgetting every result at once. Then it releases all the cards and columns, and is told that
0 are left of each. It stays connected, with just the board's handle.

**Right answer.** Each caller reads the board as the first did, since the earlier ones hold one
handle each. NOTES.md says that callers can have additions refused "until they let go", and
README.md that what's freed counts in "a second or two".

**What it did.** Each caller left about 1.5 MB in use. The 40th had 27 of its 60 lists refused with
`over_limit`, and the 42nd to the 58th had all of them refused. After 30 s of silence, the server
still used 73 MB, and refused `add_card` and all of a newcomer's lists. Once the idle callers had
disconnected, it used 11 MB and the lists worked. At 64 MB, refusals began with the 16th caller. If
each caller disconnects when it's done, nothing is refused at 128 MB.

### 2. Forgetting lists can take minutes, if their handles were released first
**Input.** No memory limit is set. Columns A and B have 10,000 cards each. Ann calls `cards` on A
1,000 times, and then on B 1,000 times. She releases all her references to the cards. Then she
forgets the 2,000 results, oldest first and 1,000 to a line, and calls `get_name` on the board. No
call is ever held, so this isn't the earlier review's second bug.

**Right answer.** The name, in a second or two. It's all within the quotas, and making and sending
all of those lists took only 14 s.

**What it did.** The name came after 121 s. Ten columns of 1,000 cards, each listed 990 times in a
row, took 50 s. With 500 lists each of A and B it took 39 s, but just 1.2 s if she forgot before she
released, or had listed A and B by turns. A bystander was held up for 0.2 s at most.

## 2027-01-07, at dd9744d: two more bugs, and two small ones
The code is still the same. I read it, and ran the built server where those reviews hadn't. These
showed nothing wrong:
- Calls on each of 10,000 cards that fail near the end, at the limit on a column or on the server,
  or on a find. They changed nothing, ended none of 900 waits, and left nothing behind.
- One `create_board` that ends the waits of 10,000 callers, or 999 waits each of 1,000 callers.
- Freeing a board of 990,000 cards while others list cards, and a smaller one while its columns are
  held and memory is short.
- Filling the server and emptying it, at 23 limits from 16 to 256 MB. It could always add again,
  though see the first bug.
- One caller's large lists beside another's batches, and 40 callers that each sent 3.5 MB ahead.
- Readers that take 4 KB a second, a server that's paused during a wait, and bad options.

### 1. Removing cards gives back little of their memory, even once the server is empty
**Input.** Run with `STET_MEMORY=128M`. Callers add columns of 1,000 cards named "x" to one board,
until a card is refused, at about 589,000. One removes the board, and everyone disconnects. Two
minutes later, `boards` gives `[]`. Ann makes a new board, with a column of 10,000 cards that have
256-byte names, and calls `cards` on it. Then more such cards are added, until one is refused.

**Right answer.** What a fresh server does, since nothing is left and nobody holds anything. It
gives the list, and takes 192,000 of those cards. README.md says that a caller can "remove things,
and make room", and that what's freed counts in "a second or two".

**What it did.** The empty server still used 61 MB, where a fresh one uses 3 MB. Ann's `cards`
failed with `over_limit`, "the server is short of memory", though hers was the only column. It took
just 45,000 of the cards. With 400,000 cards on the first board, so that memory was never short, it
took 106,000. No caller stays connected, so this isn't the last review's first bug.

### 2. Slow readers' expired waits can stop everyone for ten seconds, and get another caller reset
**Input.** No memory limit is set. Column A has 10,000 cards named "x", and Done is empty. Ann keeps
A's list. Each of 80 other callers, with 16 KB socket buffers, sends `wait_for_card("x", 5000)` on
Done 990 times, and then `cards` on A twice. They all read steadily, at 16 KB a second. Eight
seconds later, Ann sends `move_to` with Done on each of her list.

**Right answer.** The cards move at once. Everyone is within the quotas and is reading, and what
others hold never gets Ann reset or holds up her chains (NOTES.md, rules 4 and 8). If the waits are
for 60,000 ms, and so haven't run out, the move takes 0.1 s.

**What it did.** A bystander's `get_name` was held up for 10 s. Then Ann was reset for her processor
time, with no closing line, and no card had moved. With 30 such callers the move took 5.4 s, and
with 10 it took 1.6 s, and the bystander waited as long. No call is held, so this isn't the first
review's second bug.

### 3. When memory is full, a caller that releases 300 objects can then find only 100
**Input.** Run with `STET_MEMORY=64M`. Ann holds a column and 300 of its cards. Others fill memory
with cards and then with handles, until their finds are refused. Ann calls `get_name`, releases her
300 cards, and finds 400 others one at a time, forgetting each result.

**Right answer.** She finds 400, as README.md allows "100 more objects than it releases".

**What it did.** She found 100, and the rest were refused.

### 4. A call with nine arguments fails with the wrong code
**Input.** `get_parent(1,1,1,1,1,1,1,1,1)` on a card. Also, `rename` with those arguments on the
result of a `find_card` that has failed.

**Right answer.** `wrong_type`, which the ticket asks for "with any arguments". The second call
fails with the find's `not_found` and origin (NOTES.md, rule 3). No document gives a quota on
arguments.

**What it did.** Each failed with `over_limit`, "the limit is 8 arguments in a call", as its own
origin. With eight arguments, `get_parent` fails with `wrong_type`.

### For whoever fixes the last review's second bug
Releasing is slow too, with no forget at all. Ann lists 9,000 columns of 100 cards in turn, and
releases each list's cards before the next. That took 42 s of the server's time if she kept the
results, and 7 s if she forgot each one.

### For the owner to decide
- **A caller that reads very slowly is reset as if it read nothing.** One that took 1 KB a second of
  a large list, with the system's own buffer sizes, was reset. With a 4 KB buffer it wasn't. The
  server library sees progress only in steps of up to 360 KB, and wants one every minute.
