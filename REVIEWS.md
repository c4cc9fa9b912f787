# Reviews

## 2027-01-08, at 954b3dd

Two bugs, both in a preview's offers to buy. In neither does a cut drop or approve anything but what its chain showed. I found none in removing a style or in the mills' files.

### What I tried
- The built server against a model of my own: 400 random plans and 10,000 steps of adding, editing, removing, cutting, buying, withdrawing and undoing. Each removal was tried by the wrong people, and then sent three times at once. The server was killed 40 times between steps. What fell, what was at risk or bought, the removal's question and the orders all agreed. The offers were compared with every combination of fabrics.
- The removal on the page: a double click, offline, a restart or a phone's width behind the question, and a quantity that wasn't saved yet.
- Numbers with commas and points, a partner that's typed and not picked, two drafts of one quantity, and odd names in a mill's file.
- A visitor, an invitation to an address that has an account, a cut of 132 chosen styles, and test/large.py.

### Bugs
Both start from TICKET.md's plan, which is `open_priced_showroom`. The director adds Wool and Velvet, each with a minimum of 200 m at €10 a meter. Ann adds the styles below, each taking 1 m a piece. Then the director previews Jacket.

**1. A joint offer can give far too few meters, and advice that keeps nothing.**

| Style | Fabric | Needs | Pieces | Price |
|-|-|-|-|-|
| Cap | Wool | Jacket | 20 | €10 |
| Bag | Velvet | Jacket | 20 | €10 |
| Cape | Wool | Skirt | 150 | €100 |
| Suit top | Wool | Suit bottom | 40 | €500 |
| Suit bottom | Velvet | Suit top | 190 | €300 |

- Right: NOTES.md says that an offer's meters are what the fabric would still lack once the whole chain has run. Wool and Velvet keep the suit together. Cape falls with Skirt, so Wool lacks 160 m, for €1,600, and that keeps 2 styles and €77,000. Figures that need Tweed to be saved as well have to say so.
- Seen: Wool says "Ask Biella to accept 190 m, or sell 10 more of Cape … Or buy 10 m for €100 … Keeps 3 styles and €92,000, but only if another fabric is saved too". Velvet offers 190 m, or 10 m for €100, on the same condition. Choosing both gives "Buying Wool 160 m for €1,600", which is 16 times the offer, and keeps 2 styles.
- The director sees that true cost before cutting, but nothing corrects the advice. With both minimums lowered to 190 m, as advised, the same 10 styles fall. Wool's figures hold only if two other fabrics are saved, with €7,000 for Tweed.

**2. Two fabrics that keep styles together aren't offered, if the chain reaches them through a third.**

| Style | Fabric | Needs | Pieces | Price |
|-|-|-|-|-|
| Cap | Wool | Skirt | 20 | €10 |
| Bag | Velvet | Skirt | 20 | €10 |
| Suit top | Wool | Suit bottom | 190 | €500 |
| Suit bottom | Velvet | Suit top | 190 | €300 |

- Right: Wool and Velvet are each offered, at 10 m for €100. TICKET.md and NOTES.md both say that a fabric that only keeps a style together with another is offered. Buying the two for €200 keeps the suit, which is €152,000 of sales.
- Seen: round 3 lists each as 10 m short, but "Ways to break the chain" has only Tweed, for €7,000, and Silk. So there's no button to buy Wool or Velvet, and the suit seems lost without Tweed. With `,buy-ID` for each typed into the address, the cut is accepted, buys €200 and keeps the suit.

### For the owner to decide
These follow README.md or NOTES.md, but could hurt someone.
- **A removal can leave a fabric short with no warning.** Bo presses Remove for Vest, and the question names no shortage. Ann lowers Trousers to 160, and Bo agrees. Vest is gone for good, Flannel is 50 m short and Trousers is at risk, and Bo's screen says none of that.
- **Removing a copy can take the undoing of unrelated cuts.** Ann adds Trousers 2, and Bo adds a silk Belt that needs it. The director cuts Belt, and then Dress. Trousers 2 can't be removed until Belt's cut is undone, and that can't be undone until Dress's is. Meanwhile the copy adds 250 m to Flannel's order. This is NOTES.md's second open question.
- **A director can remove anyone's style, and leave no trace in the app.** They give themselves Tailoring, remove Trousers, and give it back to Ann. The ticket says "not even a director".
- **A fabric that's named by a code reaches the mill with an apostrophe.** 2/60 and 007 are written as `'2/60` and `'007`, so that a spreadsheet won't change them. Stet's guide says that Excel shows that mark.

## 2027-01-08, a second review, at 5d2c7f4

One more bug, in refusing a cut whose consequences have changed. I looked where the review above didn't. The code is the same, so its two bugs still stand.

### What I tried
- A preview that's left and returned to, hidden for three hours, offline during a choice, or cut and undone from elsewhere.
- Two directors cutting and buying while a merchandiser edits, 200 times on the built server. It was killed during 40 of those, and the unanswered calls were sent again. No cut was doubled, or saved without its approval.
- Accounts: directors who demote each other at once, invitations that were withdrawn, replaced or disabled, a reset link used twice, and a restart with a disabled director's or a merchandiser's address as ADMIN_EMAIL.
- Saved data: upgrading from dde8d23 and going back, files cut short or missing, a linked folder, and two servers on one folder. Each time, the server kept the plan or refused to start.
- In Chromium: two directors editing one fabric or category, the table's pages and search, names with markup, emoji or control characters, the largest figures, and 900 styles on 300 fabrics with 30 recorded cuts.

### Bugs
**1. After Back, a cut whose consequences have changed is accepted at the first press, with no warning.**

Start from TICKET.md's plan, which is `open_priced_showroom`.
1. The director previews Jacket, which takes 5 styles and €118,600. They type the note "Five styles, agreed", and follow the link to Fabrics.
2. Ann lowers Trousers from 200 to 100.
3. The director presses the browser's Back, then the cut button, and then Drop.

- Right: that press is refused, and the page says that the cut now also takes Trousers, as it does if the director stays on the preview. SPEC.md says that "a cut is refused if its consequences have changed since the director previewed it".
- Seen: Back draws the old chain of 5 styles, and then swaps in the new one with no notice. The note is still there. The first press drops 6 styles and €133,600, and is recorded with "Five styles, agreed". The button and the question do give the new figures, but nothing says that they've changed.
- NOTES.md says that opening a preview begins a new one. But even if Back counts as opening, the chain that it opens with is the old one. That showed for 30 ms on the loopback and for 0.7 s on a slowed network. In a scene with no connection, it stayed until that came back, 20 seconds later.
- It approves money too. The director chooses to buy Tweed, 175 m for €7,000, and looks at Decisions. Another director sets Tweed to €80 a meter. After Back, the first press approves €14,000.
- It also erases a warning. If "This has changed while you were looking" is showing, a visit to Fabrics and Back removes it, and no press is refused.

### For the owner to decide
- **A disabled director's invitations still work.** Dina invites a second address of her own as a director, and is then disabled. She opens that link afterwards, and is a director again. So whoever disables a director also has to look for such invitations under Team, which doesn't say who sent each.
- **Searching the collection's table clears its ticks.** Tick Jacket, search for "trous" and tick Trousers. The button says "What if we drop 1 style?", and clearing the search unticks that one too. Ticks do last from page to page.

### README.md
Two lines say a little too much, and neither does harm.
- A release from before prices refuses this one's data only once that has something it would lose, such as a price. Until then it starts.
- With no mail settings, the built server doesn't print invitations, but refuses them with "This site can't send email yet." It prints them with SMTP=log, which `stet run` sets.
