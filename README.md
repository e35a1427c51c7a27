# The Exam Nobody Expects

This is a browser game that teaches the surprise exam paradox. A surprise exam can't fall on the last possible date, and a class can reason backward from there, but only for so many steps. Here the calendar forks through field trips, electives and clubs. A teacher and a class take turns to edit it, and then the page acts out the class's argument to see whether any date survives.

## Running it

It's written in Stet, whose pages are experimental. It needs Node 22.15 or later to build, and has only been tried in Chromium.

    stet run --watch                  # serves it at http://127.0.0.1:8080
    stet release                      # writes the site to site/dist
    stet prove --thorough             # proves the claims
    stet test --thorough --scripts    # runs the tests, some of which need Chromium

## A first game

On a first visit you're the teacher in The First Week, against a Sharp opponent. The number on a date is the step at which it falls. The class has two steps, so the dates numbered 3 are gold.

1. Click Math, on Monday, to put a date on it. It's numbered 4, and the class replies by buying a third step.
2. Click Pass. The class closes the route from Math to Zoo, and the term's two rounds are over.
3. Watch the argument rule out Physics, Band and Drama. Math is left, so the desk under the board says "Surprise! You win".
4. Open Terms, where The First Week now has two stars for the teacher.

The teacher can also click an empty space to fork through it. The class clicks a route's scissors to close it, or buys a step. Point at a move, or tab to it, to preview it. Hint finds a winning move, and Rehearse plays the argument as things stand. You can pause the argument, step through it, and point at a reason in the notebook to trace it on the board.

"Play as" lets you take either side, play both with a friend, or watch. Terms has six calendars, a pop quiz that makes up more, and an editor in which to draw your own and share it by a link.

## The rules

The rules in bold must always hold.

### The argument

- **Each step removes, together, exactly the dates that have no possible date after them, and every elimination has a visible explanation.**
- **The calendar never loops backward.** One date is *after* another if open routes lead to it, so a later day on another branch isn't.
- A *way* follows open routes from the first day to the last. A date that no way passes isn't possible, even if it can be reached, so it neither survives nor shields another. The argument lists such dates first. A fork can bring one back.
- **Whatever the page says about a date is true of the board that it's showing.**

### Play

- In each round the teacher and then the class make one move, or pass. Dates and steps for sale are limited, and buying a step is a move. The teacher wins if a date survives after the last round.
- A fork is one new stop, with no date. It joins the stops in its own lane and the lanes beside it, on the days before and after. The class can't close the last way.
- **The opponent values dates by the steps that the class really has.**
- In the six terms and in pop quizzes, the class starts with one more step when you begin as the class against the page, so that either side can be won.
- Take back goes to just before the last move of a side that you now play, whoever made it.
- A double click makes one move at most, though two separate clicks on Pass pass twice. Every click on Take back counts.
- The desk suggests only kinds of move that can be made, in its advice and when it refuses a date, and says when only Pass is left. It says "Rehearsal" throughout one.
- During an argument or a rehearsal, the left and right arrows only step through it, even when the closed Opponent menu has the focus. Up and down work the menu, and dialogs and the editor have their own keys.

### Starting again, and changing hands

- Choosing another side or opponent, any term, a pop quiz or a link starts a new game. "Play again" starts one with the latest side and opponent.
- **No choice in a tab throws away its unfinished game, once a person has moved, unless they agree.** The page asks "Start a new game?" just when the game isn't over and a person's move stands, whoever plays that side now. The page's moves don't count, and nor do those that were taken back.
- The page doesn't move while it asks. "Keep playing", Escape or the browser's Back leaves everything as it was.
- For another side or opponent, there's a third answer, "Carry on from here". **Carrying on changes who plays, and nothing about the position,** so the class neither gains nor loses its extra step. It ends any hint, preview or rehearsal, and the page moves if it's now its turn. Take back doesn't change the players back.

### Stars

- Beating the page in one of the six terms earns one, two or three stars, for a Sleepy, Sharp or Ruthless opponent, even with hints and take-backs. **Nothing loses a star, and no term that's drawn or comes from a link changes one.**
- **A game that has changed hands never earns a star,** even if it's taken back, handed back or reloaded. In the six terms the notebook says so, during play and during the argument. The next game can earn stars again.

### What the browser keeps

- **A game comes back exactly as it was left, and only a game that the rules allow ever comes back.** It has its calendar, side, opponent, steps and moves, and Take back goes just as far. If it's the page's turn, the page moves. A finished game comes back at its verdict, but a preview, a hint or a rehearsal doesn't come back.
- A saved game is dropped if it can't be read, if the rules refuse one of its moves, or if its term isn't exactly one of the six, a pop quiz or one that the editor could save. The page then starts afresh with your latest choices, and keeps the stars.
- **Whenever the game on the board couldn't be saved, the notebook says so.** Play goes on, and the warning stays at the top, however the notebook is scrolled, until a later change is saved.
- Your *progress* is your wins and your latest term, side and opponent, which are saved together. **Damage to a saved choice, or to one win, costs no other win its stars.** A choice that can't be read is as on a first visit. The page doesn't guess, so the stars are lost if the wins are no longer a list, and the choices are too if the whole text is cut short or is no longer a JSON object.

### Drawing a term

- "Draw a term" starts from five joined classroom stops, with no dates or title, and The First Week's rounds, steps and supplies. "Copy this term" starts from the current term's title and opening board, without the class's extra step, and with three rounds at most.
- The editor takes the game's place, and the game and its argument stand still meanwhile. Choose Stops, Dates or Routes, and click the board. A double click makes one change. Undo takes back changes to the calendar, but not to the title or the figures.
- The first and last days have just their classroom stop. A stop on any other day is joined as a fork is, even if no way would pass it, and rubbing one out takes its date and its routes too. Any stop can have a date. A route can join any two stops on consecutive days, in the same or neighboring lanes.
- Adding a day appends a joined classroom stop. Removing one leaves the new last day only its classroom stop, which is added and joined if it's missing.
- A term has 2 to 10 days, 0 to 3 rounds, 0 to 3 dates to add, 1 to 10 steps and 0 to 3 steps for sale. Its title is one line of 1 to 40 Unicode code points, once it's trimmed.
- **The steps that the editor says the class needs are enough against any teacher, and one fewer, if allowed, isn't.** It gives no number until that's known for the term as it stands, and says so if the browser can't work it out in the background.
- Saving needs a title and a way through, and says which is missing. It keeps the stops that no way passes, and goes back to Terms. If the browser won't save, the editor says so and stays open.
- Leaving with unsaved changes asks first, whether by Close, a link, a reload or closing the tab. A change that's been undone doesn't count. "Leave" drops the drawing, even if the link is then declined.

### My terms, and links

- **A term that's saved or sent comes back exactly as drawn, and no link or saved data opens one that breaks the rules for drawing.** A damaged term is left out of My terms, and costs no other. A bad link says so, and changes nothing.
- My terms are listed in the order that they were first saved, and titles may repeat. Deleting one asks first. A game has its own copy of its term, so editing or deleting the term doesn't change it.
- In a drawn term the class starts with exactly its steps, and with no rounds the argument starts at once.
- "Copy link" puts the whole term after the `#` of the page's own address, and shows the link if it can't be copied.
- A link's term is played with the visitor's side and opponent. Once it's accepted or declined, it leaves the address, so a reload doesn't open it again. It isn't added to My terms, but "Copy this term" works on it.

### Two tabs

- Each tab goes on with its own game, and asks only about that one. So a copy that's already open in another tab doesn't change hands, and may earn its star.
- The game that comes back, in any tab, is the one that was changed last. Opening a tab isn't a change, but a move of the page's is.
- Tabs lose none of each other's terms. Saving a term that another tab has changed keeps both versions, and saving one that it has deleted brings it back.
- **Deleting a term removes only the version that you were asked about.** If another tab has changed it meanwhile, even under the same title, My terms keeps it and says so. If it's already gone, nothing is said. A browser has no lock on its storage, so a save in the same few milliseconds can be missed.

### The look

- The page fits touch screens from 344 pixels wide. At that width, Terms may scroll sideways by 2 pixels.
- When a hint arrives, the page scrolls to show its whole ring. In a window under about 300 pixels high or 280 wide, the desk scrolls with the page, to leave room.
- In a high-contrast theme, light or dark, the board keeps its own colors. So do the notebook's key, the scoreboard's dates and steps, and the gold on survivors, results and stars. The rest follows the theme, and the current term in Terms has a thick border.

## What's proved

These hold for every calendar and every game, whenever the code gives an answer. They're about the rules, starting from a given position, and stop short of the page.

- **The argument** leaves exactly the dates that its rule does, which are those that begin a run of more dates, on one way, than the class has steps. A date that comes after another is on a later day. Every possible date survives or falls once, and its reason lists exactly the possible dates after it, which all fell earlier.
- **What's to be shown** agrees with the argument. Each date has the step at which it falls, on its card and in the notebook, and the argument marks it no sooner. Just the survivors are gold or stamped, the list of cut-off dates is exact, and Next and Previous skip nothing.
- **The verdict** uses the game's own calendar and steps, and is for the teacher just when a date survives. You've won just when the game is over and the verdict is for your side against the page.
- **A move** is accepted just when the rules allow it, and changes only its own stop, date, routes or step, and the supply that it comes from. The sides alternate from the teacher, either can always pass, and there's always a way through. The kinds of move to suggest are worked out exactly.
- **The opponent** considers just the allowed moves, with the steps that the class has in each position. It plays the best for its side by the teacher's lead, which is how many more steps the class would need. Sleepy takes the lead at once, and the others take it after the best reply. Ties go by the lead at once, then by the survivors, and then by the possible dates.
- **A forced win** is never missed by Ruthless, or by the class at any skill on the last move. Hint finds a winning move just when there is one.
- **Every pop quiz** that the page makes can be won by the teacher, and by the class with its extra step. A saved quiz is checked for a way through and a quiz's rounds and supplies, but isn't solved again, so one that's written by hand may be unbalanced.
- **A saved game** reads back unchanged. It comes back just when each move is allowed in its turn, it didn't change hands after more moves than it has, and its term is one of the six or passes the check for a quiz or a drawn term. Otherwise the game to open is one of the six, with no moves.
- **Take back** goes where its rule says, is possible just when there's such a move, and leaves the players alone. A game is worth asking about just when it's unfinished and a person's move stands.
- **Carrying on** sets the chosen players, and keeps the term, the moves and the starting steps. It doesn't change whether a new game has to ask, or stop the game from coming back. It marks the game, and no move, take-back, save or further change of hands removes the mark.
- **A win** counts just when a person beats the page on one of the six terms, in a game with no such mark, and no drawn term is one of the six. Adding a win loses no other, and a term's stars on a side are those of the hardest opponent beaten there. Undamaged progress reads back unchanged.
- **Each change in the editor** adds or removes just what its rule says, and keeps the calendar's shape. The steps needed let the class force a win, and with any fewer, down to 1, the teacher can.
- **A drawn term** has exactly the drawing's calendar, figures and trimmed title. If it passes the check for a drawn term, it reads back unchanged from storage and from its link. Only terms that pass are opened from a link or listed in My terms, and they have a way through, and a shape, title length and figures within the limits.
- **Deleting a term** touches no other, and removes this one only if it has just been read and found to be the version that was given. Nothing writes to storage but saving and deleting a term, and saving the progress and the game.

## What's only tested

- **All that the page draws, words and does** is only tested. That includes replaying the moves to get the position on the board, handing that position to the right rule, and showing and saving the answer. Whole games are played on the page beside the proved rules. Two `tested claim`s in play.stet check after every event that the argument is about the game on the board, and that a finished game has one.
- **Asking and waiting** are tested for every choice of a new game, for carrying on, for leaving the editor and for links. So is showing the steps needed only for the term as it stands.
- **Keeping things** is tested by reloading after every step, by using two tabs at once, by filling storage at random, and by damaging games, progress and terms. While Delete asks, another tab edits and deletes at random.
- **The terms** are tested to be read rightly from their sketches, and to be winnable from either side against best play. That every real quiz passes its check, and that a damaged one can't crash the check, is tested too. That making a quiz comes to an end isn't proved, though it did for 12,000 seeds.
- **In the editor,** the starting calendar, the changes on offer and Undo are only tested. Tests also show that everything the editor saves passes the check for a drawn term, and that a title of two lines doesn't.
- **The controls** are tested for double clicks, for the arrow keys, for the reason that each refusal gives, for telling the keyboard what they tell the pointer, and for dropping a tip once it's untrue.
- **The layout** is tested in several sizes of window. A preview moves nothing, no scissors overlap, and ten dates and 13 steps fit a phone. The desk doesn't hide the move that has the focus, a hint's ring or the first date that a step rules out. High contrast is tested on twelve screens, in Chromium's emulated themes.

The argument, the runs, the closures, the reasons' words, the search, the steps needed and runs of moves, take-backs and changes of hands are also compared with slow, plain models, on random input.

Links on a site that's hosted in a folder, and the editor with no worker, have only been tried by hand. On the fullest calendars, the steps needed took up to 5 seconds, and Hint up to 4.

The page checks on every call that a sketch is well formed and has a way through, that each move is allowed when it's replayed, and that the opponent isn't asked to move in a finished game. It panics if one of those fails.

## The code

It's all in site/src, apart from the script for high contrast in test/, which drives Chromium itself because a page test can't force colors.

| Files | What they have |
|-|-|
| calendar, argument, game | The rules of play |
| move_rules, way_lemmas | Which moves are allowed, stated apart from the code, and the proof that the two agree |
| runs, run_lemmas | The quick count of runs, and the proof that it agrees with the argument |
| search, opponent, heavy, transcript | How the page plays, which runs as Wasm in a worker |
| sketch, drawing, terms, shuffle | The calendars |
| seat, sitting, progress | The rules for who plays, taking back, changing hands and stars |
| edits, draft, steps_needed, link | The rules for drawing a term, saving it and sending it |
| scene, hearing, layout, names, wording | What to show, as plain values |
| play, turns, new_game, pop_quiz, hints, playback, editing | The page's state, and what changes it |
| keys, move_controls | The shortcuts, and the previews and hint marks that the controls for moves share |
| saves, shelf, copier | The browser's storage and clipboard |
| app, and the other .stet files | The views, each with its own style sheet if it needs one |
| helpers.tests, page_helpers.tests, storage_helpers.tests | What the tests share |
| The other .tests files | The tests, each named for the file or the rule that it checks, as in stars.tests |

The page uses Stet's look, icons, dialog, tooltips and shortcuts, and extra/undo in the editor. It leaves out these parts:

- Take back doesn't use extra/undo, since the list of moves already says how far it goes.
- "Start a new game?" is an AlertDialog, since it may have three answers and dialog.confirm has two.
- My terms doesn't use storage.records, which lists a term before it's stored, since the editor has to know that it's saved before it closes.
- The board doesn't use extra/zoomable, since it turns to run down a phone's page.
- There are no toasts, since each message has to stay under the board while it applies.
