# Notes

## Rules that always hold

### Who may do what
- Only people whom a director has invited see anything. Each of them sees the whole plan, and may preview any cut.
- Nobody joins by an invitation whose sender has since been disabled or demoted, if its sender is known.
- Only a director sees email addresses, invites people, changes the categories, the fabrics and their prices, makes or undoes a cut, and approves or withdraws surplus.
- A category has at most one merchandiser, and nobody looks after two. Only that person adds, edits or removes its styles, so a director has to take the category over first. Loading the sample and removing it are the only exceptions.

### What falls
- A style falls only when it's cut, its fabric is short, or its required partner has fallen. No style is ever in the plan without that partner.
- A fabric is short only if its planned length plus its approved surplus is below the minimum. A cut that takes some of a fabric never leaves it short with a style on it.
- A style that has fallen can't be edited or removed, and keeps its name.

### Cuts and undoing
- A cut is refused if its consequences have changed since the director previewed it, even if they left the preview and came Back, and whatever happened to their session in between.
- A cut drops exactly the styles in its recorded chain, each in its round, and approves exactly the surplus that was previewed, at that cost. It's saved whole or not at all.
- Undoing a cut brings back all of its styles and withdraws its approvals, and touches no others. Nothing else brings a style back.
- An undo never brings a style back onto a fabric that a later cut, still standing, lists as falling short. One that the later cut bought up isn't listed so. The newest cut that stands can always be undone.
- The record of a cut is never rewritten, and goes only with the sample. Its undoing is added to it.

### What's bought
- No order is below its mill's minimum, or has more surplus than directors have approved and not withdrawn.
- An approval is of exactly what its fabric is short by, at the fabric's price, and only for one that keeps a style in the plan. Without a cut, it's refused if the meters or the price have changed since the question.
- An approval is never rewritten, and is withdrawn at most once. Withdrawing drops nothing.
- Choosing an offer, with the fabrics that it names, buys the meters and keeps the styles that it said. Each of those fabrics needs a price first.

### What's deleted
- A style is deleted only when its merchandiser removes it, or with the whole sample. Removing the sample never deletes an added style that its question didn't count.
- A removal takes out the one style that its question named, and drops none. It's refused if that style's details differ from the question's, if it would leave its fabric shorter than the question said, or if another style, even a fallen one, has it as its partner.

## Other rules

### People
- Disabling or demoting a director withdraws each unaccepted invitation that they were the last to send, whatever its role, and restoring them brings none back. As with Withdraw, the address is free again, and a category that the invitee was given has nobody. Giving an invitee another role doesn't change who sent the invitation.
- A cut and an approval show their director's present name, and not the one that they had then.

### Styles, fabrics and categories
- A server holds one collection.
- A style has one fabric and at most one required partner, which may be in any category. The need goes one way, so two pieces that only sell together each name the other.
- A style, fabric or category can't be given another's name, whatever its case, its spacing or the invisible characters in it. People's names may be the same.
- A style's price is wholesale, in whole euros, and a minimum is in whole meters. Meters per piece go from 0.01 to 50, and a fabric's optional price from €0.01 to €10,000 a meter. Those two have at most two decimals, and a comma in them counts as a point in any language, so neither marks thousands.
- A fabric or a category can be removed only while no style, even a fallen one, belongs to it. A fabric's approvals go with it, and a cut's record still shows what it bought.
- Searching the collection's table clears its ticks.

### Short fabrics
- A fabric's planned length is the sum of quantity × meters per piece, over its styles that haven't fallen. Its approved surplus is the sum of its approvals that haven't been withdrawn. Exactly the minimum is enough, and the minimum is always shown as the mill's own. A fabric with no style in the plan isn't short.
- A style is at risk if its fabric is short, or if it would fall were all such styles cut together. A forecast, a removal or an undo that leaves a fabric short only puts styles at risk, since nothing falls until a director makes a cut.

### A cut's chain
- Each round has the styles that lost their fabric or their partner in the round before. One that lost both is listed under its fabric.
- A fabric that was already short falls only if the chain takes one of its styles, even one with a quantity of 0, and the preview then says that it was already short. A fabric whose styles are all chosen to be cut is listed neither as short nor as holding.
- The director's note and the chosen fabrics stay as styles are added to a cut or taken out of it, and the note stays as the choices change. Taking out the last style ends the preview, and both with it.
- Cuts can be undone in any order that the rules above allow, whatever the quantities are by then. A refusal names the missing partner if there is one. Otherwise it names the fabric as it's called now, and the newest cut that lists it as short.

### A preview that changes
- A cut's consequences are all that its rounds show: the styles with their names, sketches, quantities and sales, the short fabrics with their lengths and approved surplus, and the fabrics that it buys with their meters, prices and costs. A change anywhere else doesn't stop the cut, even if it leaves a fabric with nothing to spare.
- A change to them stops one press, even if it was changed back, and the next press cuts the chain that's then shown. A chain that has been drawn is never replaced without a warning that says what changed, which stays until it's dismissed.
- Back or Forward goes on with the preview that was left at that place in the tab's history, with its warning and any press that's due to be refused. A dismissed warning comes back if that press is still due. After a sign-out, or 20 other previews, the warning may only say that the chain differs.
- A link, a reload, or choosing an offer or taking it back begins a new preview. But if the director has to sign in at its address first, the one that the tab had there goes on.

### Offers
- A preview offers each fabric that buying could save, given the choices so far, for the meters that it would be short by once the whole chain has run. Without a price, it asks for one. Offers are in the order of the chain, and then come the fabrics that no round lists as short.
- A fabric that only keeps a style together with others gets a joint offer. That names the fabrics that it needs, beyond those already chosen, and none that it could do without. Its meters, cost and advice are true when just those are saved with it, and its styles and sales are what the whole group adds to the preview as it stands.
- If several groups would do, the offer names the one that keeps the fewest styles. A tie goes to the one that keeps more sales, and then to the one that keeps the fabric's older style. Prices play no part, so it may name a fabric that has none yet, even one that's been chosen.
- Anyone may choose offers or take them back. A choice buys nothing if the chain doesn't need it, it keeps no style, or its fabric has no price.

### Approvals and orders
- Everyone sees a fabric's approvals, with who gave each, when and at what price, whatever has become of the fabric's price since. Those that were withdrawn stay in view, with who withdrew them. A director may withdraw any, even a cut's.
- Orders has each fabric with a style in the plan, by mill. A short one is listed apart with what it's short by, and isn't ordered. One with no price is ordered, and each total of costs says that it leaves it out. An order that includes styles at risk names them.
- Each cost is rounded to the cent, half up, and totals add the rounded costs. Cents are shown only if there are some.
- Mills whose names read alike are one, spelled as on the oldest of their fabrics under Orders.
- A mill's file is a CSV of its ordered fabrics, with their meters, prices and costs, and no total. It has semicolons between its cells, and decimal commas, whatever the screens have. A name that a spreadsheet would take for a number or a date, such as 2/60, has an apostrophe before it.

### Removing a style
- The question gives the style's name, pieces and sales as they're saved, and says that it can't be undone. If the other styles on its fabric would be left short, even with its surplus, it says by how much. An edit that was changed back doesn't stop the removal, and nor does a shortage that has shrunk or gone.
- The person is told why a removal is refused, and in place of the question if the style can't be removed at all. That refusal names the styles that need it, and if one of those has been dropped, a director has to undo its cut first. If the style is dropped or removed while the question is open, the question goes, with a notice.
- A removed style is gone from the plan and the orders, and its name is free. It isn't counted as dropped, and adds nothing to Decisions, though the record of an undone cut still shows it. Its fabric's approvals stand.

### The sample
- The sample can be loaded only into an empty plan, and its categories have no merchandisers until a director chooses them. While it's loaded, the form for a new style says that the style will go with it.
- Removing it empties the plan again, along with whatever was added. The question says how many styles people have added, fallen ones included, or that there are none. An edited sample style isn't an added one. If a style is added before the answer, nothing is removed, and the director is told why.
