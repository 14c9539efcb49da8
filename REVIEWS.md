# Reviews

## 2027-01-09, at b0d3292

Three small bugs, and none in the puzzle's own rules. Two need full storage, and one needs a sleeping
tab. Solo, Bare and Pair are these plates, and each case starts with nothing saved.

    Solo                       Bare                       Pair
    A  .  .  .  .  .  .  .     A  .  .  .  .  .  .  .     A  .  .  .  B  .  .  .
    ─  ─  │  ─  ─  ─  ─  ─     .  .  │  .  .  .  .  .     ─  ─  │  ─  ─  ─  ─  ─
    .  .  .  .  A^ .  .  .     .  .  .  .  A^ .  .  .     .  A^ .  .  .  .  B^ .

### What I tried

It was the built page in Chromium, and "full" means its real quota, filled by another key.

- 650 random plates by link, with 4,700 turns and 1,500 hints, beside a model written for this review.
  Pars, meals, refused twists and dead ends all agreed, as did 230 links that had to be refused.
- 1,200 random steps of editing, Change, Undo, Serve, Remove, links and reloads in two tabs, beside a
  second model. With room in storage, they all agreed.
- Full, blocked and damaged storage, frozen tabs, Back, double clicks, interrupted drags, 18 odd names
  through Copy link, a 390 px phone, 2,000 plates, and two years of specials through their cook.
- Not tried: other browsers, a real phone, and sound.

### Bugs, worst first

**1. A removed plate comes back, without its score.**
- Input: have Solo, and finish it in 2. Fill storage. Change Solo to Bare, named "Bare", and Serve.
  Open Solo's earlier link in that tab, so that Della Casa lists Solo, with three stars, and Bare.
  Remove Solo, agree, and reload.
- Right: no Solo, since README.md says that Remove forgets the plate, its score and its game. Or else,
  if "the next visit has the plate as it was" comes first, Solo with its three stars.
- Seen: Solo is back, with no stars and no best.

**2. Changing a plate can make Della Casa longer.**
- Input: have Solo, and open a second tab. Fill storage. In the first tab, change Solo to Bare, named
  "Bare", and Serve. Make room. In the second tab, which still lists Solo, change its first outer tile
  to a gap, name it "Other", and Serve.
- Right: one plate. Nothing was done but Change, and "Changing a plate never makes Della Casa longer"
  must always hold.
- Seen: the first tab lists Other and Bare. Press Change under Bare there and Serve, and both tabs list
  both, even after a reload. Removing Bare from the table then serves Other, and not Table for Two.

**3. A tab that slept through a removal gets an unrelated plate.** The last closing note told of this.
- Input: have Solo on the table, and follow a link to another page, or let the browser freeze the tab.
  In a second tab, remove Solo, and open Pair's link. Go Back in the first tab, or wake it.
- Right: Table for Two, which README.md says replaces a removed plate "in this tab or another". It does
  if Pair isn't added.
- Seen: Pair is on the table. Nothing is lost.

### For the owner to decide

I saw each of these. They look deliberate, or README.md allows them, but they could hurt a player.

- **Should a merge ask first?** Have Solo with three stars, and a friend's Bare named "From Zoe".
  Change Solo to Bare's tiles, and Serve. Without a word, there's one plate, Solo, with no stars, and
  "From Zoe" is gone.
- **Should Change warn of an unserved draft?** Cook a draft, press Change under any plate, and reload.
  Undo is disabled, so that draft is gone for good.
- **Should the card say when a game can't be saved?** With two turns of Meet Me Halfway saved, fill
  storage, take a third, and reload. It has 0 turns, and there was no notice. Scores, drafts and plates
  all get one.
- **Should a half-played special outlast midnight?** Once the date changes and it leaves the table, as
  it does on a reload, there's no way back to it.
- **Should one damaged score hide them all?** One saved score that isn't a number leaves no bests
  showing, with no notice. The next choice of dish starts a new set, and the old is put aside unread.
- **Should a full name refuse more typing?** Typing "giant " into the middle of "Spaghetti and
  meatballs for 2" pushes "for 2" off the end.
- **Should Serve end a run of typing?** Change Solo, name it "Duo", and Serve. Go back to the kitchen,
  name it "Trio", and Undo. The name is "Solo", and not "Duo".
- **Should the page open on the old plate after an unsaved change?** With storage really full, change
  Solo to Bare, Serve, and reload. Solo is on the menu as it was, but Table for Two is on the table.
