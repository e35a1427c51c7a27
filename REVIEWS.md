# Reviews

## 2027-01-09, at 3486cc4

I found one bug, which is small and needs two tabs. I found none in the rules of play, the argument, the opponent or the editor.

### What I tried

All of it was on the release build, in Chromium, served from a folder.

- **The proved rules, against a model of my own** that lists every way. That was 96 games on random drawn terms, with 69 changes of hands among take-backs and reloads, 63 watched games across the three opponents, and 403 changes in the editor. The numbers, moves on offer, hints, the page's moves, verdicts, steps needed and saved terms all agreed.
- **Doing things twice:** double clicks and taps on the desk in seven sizes of window, a held Enter, and the shortcuts while a dialog is open.
- **Links:** over a game, over a drawing and over another link's question, with Back and Forward. Titles with emoji, tabs and invisible characters.
- **Keeping things:** two tabs, storage that's full or forbidden, and a worker that won't load.
- **The largest input:** about 500 ten-day, three-round calendars, bred to be slow. On the slowest, the steps needed took 5 seconds (10 on a busy machine) and Hint took 4.

### Bugs

**1. Deleting a term also deletes a newer version that another tab has just saved.**

- Input: in tab A, save a term as "Monday", and press its Delete. Leave the question open. In tab B, edit Monday, add Zoo, retitle it "Tuesday" and save. Back in tab A, where the question still reads "“Monday” will be gone from My terms", press Delete.
- Right answer: Tuesday is still in My terms, or tab A asks again about it. README.md says "Two tabs lose none of each other's terms", and only Monday's loss was agreed to. If Delete is pressed just before B saves, Tuesday is kept.
- What it did: My terms is empty in every tab. Tuesday is gone from storage, with no warning and no way back.

### For the owner to decide

Each of these looks deliberate, or is within the written rules, but could hurt a user. I saw each one.

1. **An idle tab can replace another tab's unfinished game, without asking.** Open two tabs. Make a move in A, and choose Permission Slips in B. Reload A, and its game is gone. README.md says that the game changed last is the one that comes back. Should B ask first?
2. **Nobody can take over a game that only the page has played.** In Watch, let it make two moves, and choose Class. The game starts again at once, with no question and no "Carry on from here". That follows the rule on when to ask, but the ticket's pupil who "wants to take the class from the page" may well be watching.
3. **A game that has changed hands can still earn its star in a second tab.** As the teacher against Sharp, put a date on Math, let the class reply, and open a second tab. In the first, choose Ruthless and carry on. Pass in the second, and it earns two stars. A reload of the first then shows that win. Does rule 12 cover the copy?
4. **Damage to the saved choices takes every star with it, and nothing says so.** With two stars earned, I changed `seat` to `"x"` under the key `exam-nobody-expects`, and left `wins` whole. After a reload there were no stars. Rule 6 says "Nothing loses a star", but I found no way to cause this from the page.

## 2027-01-09, a second look, at e160148

I found one more bug, which is small and needs storage that's full. The code is the same as in the review above, so I looked where that one didn't.

### What I tried

All of it was on the release build, in Chromium. Phones and display settings were emulated.

- **Hurried input:** about 6,600 random clicks, taps, keys, resizes and links. At 309 points I compared the page with a newly opened tab. Nothing panicked, hung or was left stale.
- **Doing things twice:** double clicks and taps on 15 buttons that aren't moves, such as Save, Close and Leave, in six sizes of window, and a held Space. None did more than one press does.
- **Hosting:** plain HTTP, where saving a term, "Copy link" and opening the link all work. Links to a renamed page, with a query, or with stray characters at the end. Losing the network once the page has loaded.
- **Keeping things:** a tab that Back restores after another has earned a star, storage that fills up during a game, and 300 randomly altered saves of a pop quiz that had changed hands. No saved star was lost.
- **The editor:** a title typed through an input method, tabbing across the board in five sizes of window, rapid changes while the steps are worked out, and 300 terms in My terms.
- **The look:** a verdict on the fullest calendar in six sizes of window, dark mode and high contrast.

### Bugs

**1. During the argument or a rehearsal, the notebook doesn't say that the game couldn't be saved.**

- Input: in The First Week, in Both, put a date on Math, buy a step, and pass for the teacher. Fill the site's localStorage until it takes no more. Pass for the class, skip to the verdict, and reload.
- Right answer: before the reload, the notebook says "This game couldn't be saved, so a reload would lose it", as it does during play and for a term with no rounds. README.md says "If the browser won't save the game, play goes on, and the notebook says so."
- What it did: it showed "The teacher wins", with no warning anywhere on the page. After the reload, the last move and the verdict were gone, and it was the class's turn in round 2. If storage is full from the start, the warning shows during play, but goes away in a rehearsal and in the argument.

### For the owner to decide

No written rule covers these, but each could hurt a user. I saw each one.

1. **In a light high-contrast theme, the board can hardly be read.** With forced colors, the blackboard turns white, but the days and the longest run's routes stay the color of chalk, at a contrast of about 1.1 to 1. On The First Week's opening board, that's every route. The notebook's key and the scoreboard lose their gold too. In a dark high-contrast theme, the board is readable. Should the page support these themes?
2. **The key that steps through the argument can throw the game away.** Choose Watch, and then Sleepy from the Opponent menu, which keeps the focus. Once the argument starts, press the right arrow, which How to play lists as "Go on in the argument". The menu moves to Sharp, and a new game replaces the finished one, with no question. That's how a menu with the focus behaves, but someone who's only watching has had no reason to click elsewhere.
3. **On a touch screen 320 pixels wide, the page is 11 pixels too wide.** The "Play as" row sticks out. It fits at 344 and above.
