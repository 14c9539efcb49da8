# Reviews

## 2027-01-09, at b0d3292

Three small bugs, and none in the puzzle's own rules. Two need full storage, and one needs a sleeping
tab. Solo, Bare and Pair are these plates, and each case starts with nothing saved.

    Solo                       Bare                       Pair
    A  .  .  .  .  .  .  .     A  .  .  .  .  .  .  .     A  .  .  .  B  .  .  .
    ─  ─  │  ─  ─  ─  ─  ─     .  .  │  .  .  .  .  .     ─  ─  │  ─  ─  ─  ─  ─
    .  .  .  .  A^ .  .  .     .  .  .  .  A^ .  .  .     .  A^ .  .  .  .  B^ .

### What I tried

It was the built page in Chromium, and "full" means its real quota, filled by another key.

- 650 random plates by link, with 4,700 turns and 1,500 hints, beside a model written for this review.
  Pars, meals, refused twists and dead ends all agreed, as did 230 links that had to be refused.
- 1,200 random steps of editing, Change, Undo, Serve, Remove, links and reloads in two tabs, beside a
  second model. With room in storage, they all agreed.
- Full, blocked and damaged storage, frozen tabs, Back, double clicks, interrupted drags, 18 odd names
  through Copy link, a 390 px phone, 2,000 plates, and two years of specials through their cook.
- Not tried: other browsers, a real phone, and sound.

### Bugs, worst first

**1. A removed plate comes back, without its score.**
- Input: have Solo, and finish it in 2. Fill storage. Change Solo to Bare, named "Bare", and Serve.
  Open Solo's earlier link in that tab, so that Della Casa lists Solo, with three stars, and Bare.
  Remove Solo, agree, and reload.
- Right: no Solo, since README.md says that Remove forgets the plate, its score and its game. Or else,
  if "the next visit has the plate as it was" comes first, Solo with its three stars.
- Seen: Solo is back, with no stars and no best.

**2. Changing a plate can make Della Casa longer.**
- Input: have Solo, and open a second tab. Fill storage. In the first tab, change Solo to Bare, named
  "Bare", and Serve. Make room. In the second tab, which still lists Solo, change its first outer tile
  to a gap, name it "Other", and Serve.
- Right: one plate. Nothing was done but Change, and "Changing a plate never makes Della Casa longer"
  must always hold.
- Seen: the first tab lists Other and Bare. Press Change under Bare there and Serve, and both tabs list
  both, even after a reload. Removing Bare from the table then serves Other, and not Table for Two.

**3. A tab that slept through a removal gets an unrelated plate.** The last closing note told of this.
- Input: have Solo on the table, and follow a link to another page, or let the browser freeze the tab.
  In a second tab, remove Solo, and open Pair's link. Go Back in the first tab, or wake it.
- Right: Table for Two, which README.md says replaces a removed plate "in this tab or another". It does
  if Pair isn't added.
- Seen: Pair is on the table. Nothing is lost.

### For the owner to decide

I saw each of these. They look deliberate, or README.md allows them, but they could hurt a player.

- **Should a merge ask first?** Have Solo with three stars, and a friend's Bare named "From Zoe".
  Change Solo to Bare's tiles, and Serve. Without a word, there's one plate, Solo, with no stars, and
  "From Zoe" is gone.
- **Should Change warn of an unserved draft?** Cook a draft, press Change under any plate, and reload.
  Undo is disabled, so that draft is gone for good.
- **Should the card say when a game can't be saved?** With two turns of Meet Me Halfway saved, fill
  storage, take a third, and reload. It has 0 turns, and there was no notice. Scores, drafts and plates
  all get one.
- **Should a half-played special outlast midnight?** Once the date changes and it leaves the table, as
  it does on a reload, there's no way back to it.
- **Should one damaged score hide them all?** One saved score that isn't a number leaves no bests
  showing, with no notice. The next choice of dish starts a new set, and the old is put aside unread.
- **Should a full name refuse more typing?** Typing "giant " into the middle of "Spaghetti and
  meatballs for 2" pushes "for 2" off the end.
- **Should Serve end a run of typing?** Change Solo, name it "Duo", and Serve. Go back to the kitchen,
  name it "Trio", and Undo. The name is "Solo", and not "Duo".
- **Should the page open on the old plate after an unsaved change?** With storage really full, change
  Solo to Bare, Serve, and reload. Solo is on the menu as it was, but Table for Two is on the table.

## 2027-01-09, again, at 27597b6

Three more small bugs, and again none in the puzzle's own rules. The code is as the review above found
it, so its bugs and questions still stand. Solo is the plate above, and each case starts with nothing
saved.

### What I tried

It was the released page in Chromium, and I looked mostly at what that review doesn't list.

- The picture: 8,500 points on the noodles of 61 random plates, through 194 dragged twists, beside a
  model written for this review. Each had the right place and color.
- 6,000 random steps with the animations on: the mouse, up to three fingers, keys, dialogs, links and a
  second tab, all mixed. Nothing panicked.
- 70 random plates of four rings and four diners. No tasting took over 6 seconds, or 300 MB of heap. A
  copy of each of the twenty dishes was served with that dish's par.
- 25 removals of a plate that's on two tabs' tables, so that both save at once. No score went wrong.
- Keys inside dialogs, with modifiers and held down, and names typed through an input method.
- Copy link on plain http and with the clipboard refused, and the special in four time zones.
- Dark mode, forced colors, phones of 320 to 390 px and one on its side, and a graphics reset.
- When tones start, by mouse and by touch, and that Mute stops them.
- Not tried: other browsers, a real phone, a real screen reader, and listening.

### Bugs, worst first

**1. Undo brings back a change that another tab's removal ended, and Serve then replaces the plate.**
- Input: have Solo, and open a second tab. In the first, press Change under Solo, make its first outer
  tile a gap, name it "Other", and start afresh. In the second, remove Solo, open Solo's link, and
  finish it in 2. In the first, press Undo, and Serve.
- Right: an ordinary draft after Undo, and then Other and Solo in Della Casa. README.md says that Undo
  "doesn't bring back a change that a Serve or a removal ended, and nor does the plate's link". The
  same steps in one tab do give both plates.
- Seen: after Undo the kitchen says "Changing Solo". After Serve there's only Other, with no stars, and
  Solo is gone from the menu.

**2. The plate vanishes when the browser resets its graphics.**
- Input: open the page with the canvas drawn by the GPU, and restart the GPU process. I used DevTools'
  `Browser.crashGpuProcess`, with a software GPU. It stands in for a driver's reset, or a phone that
  takes back a hidden browser's graphics. The canvas gets `contextlost`, and then `contextrestored`.
- Right: the plate is there again, once the browser has restored the canvas.
- Seen: a bare tablecloth beside the card, with no plate or diners, still so 8 seconds later. It came
  back at the next arrow key. In the kitchen, the draft and all 26 tile buttons are blank. A tap on
  the unseen draft brings it back, but the buttons stayed blank until I chose another slice. Nothing is
  lost.

**3. On a 320 px phone, Copy link sticks out of the card.** This is only looks.
- Input: have Solo on the table, in a window of 320 by 700.
- Right: the buttons are inside the card, as they are at 344 px and wider.
- Seen: the button ends 6 px past the card's edge, over the tablecloth.

### For the owner to decide

I saw each of these. README.md allows them or is silent, but they could hurt a player.

- **Should the chef doubt a plate on which nobody has eaten?** On The Last Noodle, from the rim inward,
  twist the rings by 2, -1, -1 and 1, and press Hint: "The chef can't tell if this can still be
  finished." It can, by twisting back and following the recipe. On a homemade plate of par 7, one twist
  was enough.
- **Should the biggest plates be this hard to serve?** Of those 70 full plates of four rings and four
  diners, 39 were refused after a search of 3 to 6 seconds. I put four of them in the kitchen, and each
  got "The chef can't tell if this can be finished." A cook who knows a way has no means to show it.
- **Should a second Serve keep a new name?** Change Solo, name it "Duo", and Serve. Press "Cook a plate",
  name it "Trio", and Serve. The plate is still Duo, and nothing says that the name was dropped.
- **Should a link survive the punctuation after it?** With a "." or a ")" at its end, as when it's
  copied out of a sentence, a whole link is refused. It's taken out of the address too, so it can't be
  mended there.
- **Should reduced motion silence the slurp?** With that setting, a twist that feeds someone makes only
  the ticks of the ring.
- **Should the notice of full storage cover Serve?** On a 390 by 844 phone, it lies over nearly all of
  the kitchen's Undo, Start afresh and Serve.
- **Should a screen reader be told more?** The picture is just "A plate of noodles with 2 rings", and
  Down changes no words to say which ring it chose.
