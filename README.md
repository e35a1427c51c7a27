# The Exam Nobody Expects

A game for the browser about the surprise exam paradox. A surprise exam can't fall on the last possible date, and a class can reason backward from there, but only for so many steps. The calendar forks through field trips, electives and clubs. A teacher and a class take turns to edit it, and then the page acts out the class's argument to see whether any date survives.

    stet run --watch    # serves it at http://127.0.0.1:8080
    stet release        # writes the site to site/dist

It's written in Stet, whose pages are experimental. It needs Node 22.15 or later to build, and has only been tried in Chromium.

## How to play

Play the teacher or the class against the page, play both sides with a friend, or watch. There are six terms, Pop quiz makes up more, and you can draw your own.

- **As the teacher,** click a stop to put a date on it, or an empty space to fork through it.
- **As the class,** click a route's scissors to close it, or buy a step.
- The number on a date is the step at which it falls. Gold dates outlast the class's steps.
- Point at a move, or tab to it, to preview it. Hint finds a winning move, and Rehearse plays the argument as things stand.
- **To let someone else take over,** choose another side or opponent, and then "Carry on from here".
- Leave whenever you like. The game is there when you come back.
- The argument can be paused and stepped through. Point at a reason in the notebook to trace it on the board.
- **To draw a term,** open Terms. In the editor, choose Stops, Dates or Routes, and click the board. Once it's saved, "Copy link" gives a link to hand out.

## The rules

From the brief:

1. Each step of reasoning removes, together, exactly the dates that have no possible date after them.
2. The calendar never loops backward.
3. The opponent values dates by the steps that the class really has.
4. Every elimination has a visible explanation.

From the owner, these must always hold too:

5. A game comes back exactly as it was left, and only a game that the rules allow ever comes back.
6. No choice in a tab throws away its unfinished game, once a person has moved, unless they agree. Nothing loses a star.
7. Whatever the page says about a date is true of the board that it's showing.
8. A term that's saved or sent comes back exactly as drawn, and no link or saved data opens one that breaks the rules for drawing.
9. The steps that the editor says the class needs are enough against any teacher, and one fewer, if allowed, isn't.
10. No term that's drawn, or comes from a link, changes a star.
11. Carrying on changes who plays, and nothing about the position.
12. A game that has changed hands never earns a star.
13. Deleting a term removes only the version that you were asked about.
14. Whenever the game on the board couldn't be saved, the notebook says so.
15. Damage to a saved choice, or to one win, costs no other win its stars.

### Play

- One date is *after* another if open routes lead to it. A later day on another branch isn't after it.
- A *way* follows open routes from the first day to the last. The class can't close the last way.
- A date that no way passes isn't possible, even if it can be reached, so it neither survives nor shields another. The argument lists such dates before its first step. A fork can bring one back.
- A fork is one new stop, with no date. It joins the stops in its own lane and the lanes beside it, on the days before and after.
- In each round the teacher and then the class make one move, or pass. Dates and steps for sale are limited, and a step costs a turn. The teacher wins if a date survives after the last round.
- In the six terms and in pop quizzes, the class starts with one more step when you begin a game as the class against the page, so that either side can be won.
- A double click makes one move at most. Two separate clicks on Pass pass twice. Take back isn't a move, so each click on it counts.
- When a hint arrives, the page scrolls to show the whole of its ring. In a window under about 300 pixels high or 280 wide, the desk scrolls with the page, to leave room.
- The desk says "Rehearsal" throughout one.
- During an argument or a rehearsal, the left and right arrows step through it and do nothing else, even when the closed Opponent menu has the focus. Up and down still work the menu, and dialogs and the editor keep their own keys.
- The desk suggests only kinds of move that can be made, in its advice and when it refuses a date. It says so when only Pass is left.
- A win against the page in one of the six terms earns one to three stars, even with hints and take-backs, unless the game has changed hands. The browser keeps the stars.

### The look

- The page fits touch screens from 344 pixels wide. At that width, Terms may scroll sideways by 2 pixels.
- In a high-contrast theme, light or dark, the board keeps its own colors, and so do the notebook's key, the scoreboard's dates and steps, and the gold on survivors, results and stars. The rest follows the theme. The current term in Terms has a thick border.

### Keeping a game

- A reload or a later visit brings back the game that was on the board: its calendar, a pop quiz's too, with its side, opponent, steps and moves. Take back goes as far as it did before. If it's the page's turn, the page moves.
- A finished game comes back at its verdict. A preview, a hint or a rehearsal doesn't come back.
- Two open tabs each go on with their own game. The one that comes back, in any tab, is the one changed last. Opening a tab isn't a change, but a move of the page's is. A tab with no game at stake doesn't ask before it replaces another's.
- A saved game is dropped if it can't be read, if the rules refuse one of its moves, or if its term isn't one of the six, just as it is today, a pop quiz, or one that the editor could save. The page then starts afresh with your latest choices, and keeps the stars.
- The wins and the latest term, side and opponent are saved together, in one record. Each win in it that can be read keeps its stars, and a choice that can't be read is as on a first visit.
- If that whole record is unreadable, as when it's cut short or is no longer a JSON object, the page doesn't guess at it. It opens with no stars, and with a first visit's choices. The stars are lost too if the wins are no longer a list.
- If the browser won't save the game, play goes on. A warning stays at the top of the notebook, whatever that shows and however it's scrolled, until a later change is saved.
- Choosing another side or opponent, any term or a pop quiz starts a new game. Once a person has moved, and until the game is over, it first asks "Start a new game?". "Keep playing" or Escape leaves everything as it was, and the page doesn't move while it waits for the answer. A move that's been taken back doesn't count.

### Changing hands

- When it's another side or opponent that was chosen, the question has a third answer, "Carry on from here". Terms, pop quizzes and links have just the two.
- Carrying on makes that choice, and only the players change. The moves and the position stand, so the class neither gains nor loses its extra step. Any hint, preview or rehearsal ends, and if it's now the page's turn, the page moves.
- Take back then goes to just before the last move of a side that you now play, whoever made it. It doesn't change the players back.
- The game earns no star, whatever is taken back, and even if it's handed back or reloaded. In the six terms the notebook says so, during play and during the argument. A copy that's already open in another tab hasn't changed hands, and may earn its star.
- A choice still asks while a move that a person made stands, whoever plays that side now, and so in Watch too. The page's own moves don't count. If no person's move stands, the choice starts a new game at once.
- Any new game is an ordinary one, which can earn stars. "Play again" starts one with the latest side and opponent.

### Drawing a term

- "Draw a term" starts from five joined classroom stops, with no dates or title, and The First Week's rounds, steps and supplies. "Copy this term" starts from the current term's title and opening board, without the class's extra step, and with three rounds at most.
- The editor takes the game's place on the page. Meanwhile the page makes no move, and an argument stands still.
- A stop can be added on any day but the first and the last, which always have just their classroom stop. It's joined as a fork is, even if no way would pass it. Rubbing one out takes its date and its routes too.
- Any stop can have a date. A route can join any two stops on consecutive days, in the same or neighboring lanes.
- A term has 2 to 10 days. Adding a day appends a joined classroom stop. Removing the last leaves the new last day only its classroom stop, which is added and joined if it's missing.
- A term has 0 to 3 rounds, 0 to 3 dates to add, 1 to 10 steps and 0 to 3 steps for sale. Its title is one line of 1 to 40 characters, once it's trimmed. Each Unicode code point counts as one.
- Undo takes back each change to the calendar, and leaves the title and the figures alone. A double click on the board makes one change.
- The editor says the fewest starting steps, from 1, with which the class can force a win. Until that's known for the term as it stands, it gives no number. If the browser can't work it out in the background, the editor says so.
- Saving needs a title and a way through, and says which is missing. It keeps the stops that no way passes, and goes back to Terms. If the browser won't save, the editor says so and stays open.
- Leaving with unsaved changes asks first, whether by Close, a link, a reload or closing the tab. A change that's been undone doesn't count. "Leave" drops the drawing, even if the link is then declined.

### My terms, and links

- My terms are listed in the order that they were first saved, and titles may repeat. Deleting one asks first. One that's damaged is left out of the list, and costs no other.
- Two tabs lose none of each other's terms. If one tab saves a term that the other has meanwhile changed, both versions are kept. If the other has deleted it, it comes back.
- If another tab changes a term while Delete is asking about it, even under the same title, nothing is deleted, and My terms says so. If the term is already gone, it says nothing.
- A drawn term plays as the six do, except that the class starts with exactly its steps, it earns no star, and with no rounds the argument starts at once.
- A game has its own copy of its term, so editing or deleting the term doesn't change it.
- A link holds the whole term, after the `#` of the page's own address. If it can't be copied, it's shown.
- Opening a link chooses its term, with the visitor's side and opponent, and asks first as any choice does. Once it's accepted or declined, it leaves the address, so a reload doesn't open it again. It isn't added to My terms, but "Copy this term" works on it.
- A link that can't be read, or whose term the editor couldn't save, says so and changes nothing.

## What's proved

These hold for every calendar and every game, whenever the code gives an answer. Two gaps apply to them all:

- The proofs are about the rules, and stop short of the page. That the page asks the right rule, shows its answer in the right words, and saves it in the browser is only tested.
- They start from a given position. That the position on the board is the term's opening with each of the game's moves played in order is only tested.

### The argument

- **Rule 1.** The dates that survive are exactly those that rule 1 leaves after the class's steps. A date survives just when the most dates on one way, counting from it, are more than those steps.
- **Rule 2.** A date that comes after another is on a later day.
- **Rule 4.** Every possible date either survives or falls, once, with a reason. The reason lists exactly the possible dates after it, all of which fell earlier. The notebook has each date under the step at which it falls, and by the verdict it has them all. Its list of cut-off dates is exact too.
- **The cards.** During play, a date's number is the step at which it falls, and it's gold just when it would survive. In the argument, it's marked at that step and no sooner, and only survivors are stamped. Next and Previous skip nothing.
- **The verdict.** The argument uses the game's own calendar and steps. It ends "Surprise!", and the teacher wins, just when a date survives. You've won just when the game is over and the verdict is for your side against the page.

### Moves and the opponent

- **Which moves are allowed.** A move is accepted just when the rules above allow it. There's always a way through the term, and the side to move can always pass. The teacher moves first, and the sides alternate.
- **What a move changes.** A fork adds its one stop and the routes to the stops beside it. A date comes from the teacher's supply, and a step from those for sale. A closure closes its one route. Nothing else on the calendar changes, and no move reopens a route or rubs a date out.
- **Rule 3.** The opponent considers every allowed move, and no other, using the steps that the class has in each position. It plays the one that's best for its side by the teacher's lead, which is how many more steps the class would need. Sleepy takes the lead at once, and the others take it after the best reply. Ties go by the lead at once, then by the dates that would survive, and then by those that are possible.
- **Forced wins.** Ruthless plays a forced win first, so it never lets a won game slip. At any skill, the class takes a win that's there on the last move. Hint finds a winning move just when there is one.
- **The advice.** Which kinds of move can be made is worked out exactly.
- **Pop quizzes.** In every quiz that the page makes, the teacher can force a win, and so can the class if it has its extra step. That making one comes to an end isn't proved, though it did for each of 12,000 seeds that were tried.

### Keeping a game, and changing hands

- **Rule 5.** A saved game reads back with the same term, side, opponent, moves and change of hands. It comes back just when the rules allow each move in its turn, it didn't change hands after more moves than it has, and its term is one of the six or passes the check for a pop quiz or a drawn term. Otherwise the page opens on one of the six, with no moves.
- **A saved pop quiz** that passes its check has a way through, and a quiz's rounds and supplies. It isn't solved again, so one that's written by hand may be unbalanced. That every real quiz passes, and that a damaged one can't crash the check, is only tested.
- **Take back** goes to just before the last move of a side that you now play, and is possible just when there is one. It leaves the players as they are.
- **When to ask.** A game counts as worth asking about just when it's unfinished and a person's move stands, whoever plays that side now.
- **Rule 11.** Carrying on sets the chosen side and opponent, and keeps the term, the moves and the class's starting steps. It doesn't change whether a new game has to ask, or stop the game from coming back.
- **Rule 12.** Carrying on marks the game as having changed hands, and a marked game earns no star. No move, take-back, save or further change of hands removes the mark. A copy of the game that's already open in another tab isn't marked.
- **The stars.** A win is recorded just when a person beats the page on one of the six terms, in a game that hasn't changed hands. So a drawn term earns none (rule 10). Recording a win loses no other, and a term's stars on a side are those of the hardest opponent beaten there. A record of wins and choices that's undamaged reads back just as it was saved. Reading a damaged one is only tested.

### Drawing

- **The editor's changes.** Each adds or removes just the stops, dates, routes and days that the rules say. None leaves the first or last day with anything but its classroom stop, a stop after the last day, or a route that skips a lane. The calendar that a new drawing or a copy starts from, which changes are offered, and Undo are only tested.
- **Rule 8.** The term that's made from a drawing has exactly its days, stops, dates, routes, figures and trimmed title. If it passes the check for a drawn term, it reads back unchanged from its saved form and from its link. Only terms that pass are opened from a link or listed in My terms. They have a way through, a calendar of the shape above, and a title and figures within their limits. That everything the editor saves passes the check, and that a title of two lines doesn't, is only tested.
- **Rule 13.** Deleting a term touches no other, and removes this one only if it has just been read from storage and found to be the version that was given. Nothing but saving and deleting a term, and saving the choices, the stars and the game, writes to storage. That the version given is the one that you were asked about, and that an unchanged term does go, is only tested. A browser has no lock on its storage, so a save that's made in the same few milliseconds can be missed.
- **Rule 9.** With the steps that are worked out for a drawn term, the class can force a win, whoever plays it. With any fewer, down to 1, the teacher can.

## What's only tested

- That the argument on the page is always about the game on the board, and that a finished game always has one. These are two `tested claim`s in play.stet, which the page tests check after every event.
- That the page hands the game on the board to the opponent, to Hint and to the cards. Whole games are played on the page beside the proved rules, comparing the buttons on offer, the page's moves, the hints, the notebook and the winner.
- That each change to the game is saved and comes back. Games are played with a reload after every step beside a page that's never reloaded, and in two tabs at once. Damaged and unlawful games are dropped, and the stars stay.
- Rule 14. Random presses are made while storage fills and empties, beside a browser whose storage is never full.
- Rule 15. Random records have any of their wins and choices left out or replaced by junk, and the page has to show all the rest.
- That every choice asks when a game is at stake, and that declining changes neither the page nor what comes back.
- That only another side or opponent offers to carry on, that carrying on ends a hint, a preview or a rehearsal, and that the notebook says when a game earns no star.
- That each of the six terms can be won from either side against best play, and that a term's sketch is read as the right calendar.
- That the game waits while a term is drawn, that leaving asks, that the steps needed are shown only for the term as it stands, and that a link asks once and a bad one changes nothing.
- That saving a term in one tab loses none of another's, and what Delete says. While Delete asks, another tab edits and deletes at random, beside a plain list.
- Which reason is given for a refusal.
- All that the page draws, words and does: the cards as they're drawn, the lines, the scoreboard, the notebook with up to ten steps, the animation, the handlers and saving.
- That a high-contrast theme makes nothing harder to see. A script compares each text, shape and colored box with its ordinary look, on twelve screens, in Chromium's emulated light and dark themes.
- That a double click on a move does just what one click does.
- That left and right step through an argument, and change nothing else, from each control that Tab reaches.
- That each control tells the keyboard what it tells the pointer, and that a tip goes away as soon as it's no longer true.
- The layout, in several sizes of window: a preview moves nothing, the desk hides neither the move that has the focus nor the first date that a step rules out, the whole of a hint's ring comes into sight, and no two pairs of scissors overlap. On a phone, the editor and the scoreboard fit a term of ten dates and 13 steps, and the three answers show whole. The game, Terms and the editor fit a touch screen 344 pixels wide.

The argument, the runs, the closures, the words of each reason, the search and the steps needed are also compared with slow, plain models on random calendars. So are random runs of moves, changes of hands and take-backs, on the six terms.

These were tried by hand on the built site, and have no test: links when it's hosted in a folder, and the editor when no worker can be loaded. On the fullest calendars, the steps needed took up to 5 seconds, and Hint up to 4.

Some rules are checked at run time, and panic if they're broken: that a term's sketch is well formed and has a way through it, that each move in a game's record is allowed when it's replayed, and that the opponent isn't asked to move once the game is over.

    stet prove --thorough
    stet test --thorough --scripts    # some of the tests need Chromium

## The code

It's all in site/src, apart from the script for high contrast, in test/. That drives Chromium itself, since a page test can't force colors.

| Files | What they have |
|-|-|
| calendar, argument, game | The rules |
| move_rules, way_lemmas | Which moves are allowed, stated apart from the code, and the proof that the two agree |
| runs, run_lemmas | The quick count of runs, and the proof that it agrees with the argument |
| search, opponent, heavy, transcript | How the page plays, which runs as Wasm in a worker |
| sketch, drawing, terms, shuffle | The calendars |
| edits, draft, steps_needed, link | The rules for drawing a term, saving it and sending it |
| scene, hearing, layout, names, wording | What to show, as plain values |
| play, playback, sitting, progress, seat, keys, editing, shelf, copier | The state, and what changes it |
| The rest | The views, each with its own style sheet if it needs one |

The page uses Stet's look, icons, dialog, tooltips and shortcuts, and extra/undo in the editor. Take back doesn't use that, since the list of moves already says how far it goes. The question with three answers is an AlertDialog, since dialog.confirm has only two. My terms leaves storage.records, which lists a term before it's stored, and the editor has to know that it's saved before it closes. It leaves extra/zoomable, since the board turns to run down a phone's page and needs no zooming. It leaves toasts too, since each message has to stay under the board while it applies.
