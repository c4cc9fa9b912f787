# Notes

## Open questions
None.

## Rules that always hold
Who may see and do what:
- Only people whom a director has invited see anything. Each of them sees the whole plan, and may preview any cut.
- Nobody joins by an invitation whose sender has since been disabled or demoted, if its sender is known.
- Only a director sees email addresses, invites people, and changes the categories and the fabrics.
- A category has at most one merchandiser, and nobody looks after two.
- Only the person who looks after a category adds or edits its styles and their quantities. That goes for a director too. Loading the sample is the one exception.
- Only the person who looks after a category removes its styles. That goes for a director too. Removing the whole sample is the one exception.
- Only a director cuts a style, undoes a cut, sets a price, or approves or withdraws surplus.

What falls:
- A fabric is short only if its planned length plus its approved surplus is below the minimum. With no approvals, the planned length alone decides.
- A style falls only when it's cut, its fabric is short, or its required partner has fallen.
- No style is ever in the plan without its required partner.
- A cut that takes some of a fabric never leaves it short with a style on it.
- A cut is refused if its consequences have changed since the director previewed it, even if they left the preview and came Back, and whatever happened to their session in between.
- A style is deleted only when its merchandiser removes it, or with the whole sample collection. One that has fallen can't be edited or removed, and keeps its name.
- A removal takes out the one style that its question named, and drops none. It's refused if that style has been edited since the question, or if it would leave its fabric shorter than the question said.
- A style isn't removed while another, even a fallen one, has it as its required partner.
- Removing the sample never deletes an added style that its question didn't count.
- A cut drops exactly the styles in its recorded chain, each in its round. Undoing it brings back all of those and no others, and nothing else brings a style back.
- An undo never brings a style back onto a fabric that a later cut, still standing, lists as falling short. One that the later cut bought up isn't listed so. The newest cut that stands can always be undone.
- The record of a cut is never rewritten, and goes only with the sample. Undoing the cut is added to it.

What's bought:
- No order is below its mill's minimum, or has more surplus than directors have approved and not withdrawn.
- A cut approves exactly the surplus that its director previewed, at that cost, or is refused. The cut and its approvals are saved together or not at all.
- Choosing an offer, with the fabrics that it names, buys the meters and keeps the styles that it said. Each needs a price first.
- An approval is of exactly what its fabric lacks, at the fabric's price, and only for one that keeps a style in the plan. Without a cut, it's refused if the meters or the price have changed since the question.
- Undoing a cut withdraws that cut's approvals and no others. Withdrawing drops nothing.
- An approval is never rewritten, and is withdrawn at most once.

## Other rules
- A server holds one collection.
- Disabling or demoting a director withdraws each unaccepted invitation that they were the last to send, whatever its role, and restoring them brings none back. As with Withdraw, the address is free again, and a category that the invitee was given has nobody. Giving an invitee another role doesn't change who sent the invitation.
- A style has one fabric and at most one required partner, which may be in any category. The need goes one way, so two pieces that only sell together each name the other.
- A fabric's planned length is the sum of quantity × meters per piece, over its styles that haven't fallen. Its approved surplus is the sum of its approvals that haven't been withdrawn. Exactly the minimum is enough, and the minimum is always shown as the mill's own.
- A style's price is wholesale, in whole euros. Minimums are in whole meters.
- A fabric may have a price per meter, from €0.01 to €10,000, with at most two decimals. A comma counts as a point. Changing or clearing it leaves the approvals as they were given.
- Each cost is rounded to the cent, half up, and totals add the rounded costs. Cents are shown only if there are some.
- Meters per piece go from 0.01 to 50, with at most two decimals. A comma there counts just as a point does, in any language, so neither marks thousands.
- A forecast that leaves a fabric short only marks styles at risk. Nothing falls until the director makes a cut.
- The question before a removal gives the style's name, pieces and sales as they're saved, and says that it can't be undone. If other styles in the plan would be left on its fabric, and that would be short even with its surplus, it says by how much.
- Any of the style's own details that differs from the question's stops the removal, but not one that was changed back. A change to its fabric or to another style stops it only if the shortage has appeared or grown, and the person is told why. One that has shrunk or gone stops nothing. If the style can't be removed at all, the person is told in place of the question. If it's dropped or removed while the question is open, the question goes, with a notice.
- A style that another is sold only with can't be removed until that's changed, and the refusal names the others. If one of them has been dropped, a director has to undo its cut first.
- A director who takes over a category may remove its styles.
- A removed style is gone from the plan and the orders, and its name is free. It isn't counted as dropped, and adds nothing to Decisions, though the record of an undone cut still shows it. Its fabric's approvals stand, and a fabric that it leaves short only puts styles at risk.
- A fabric that was already short falls only if the chain takes one of its styles, even one with a quantity of 0. The preview then says that it was already short.
- A fabric whose styles are all chosen to be cut is listed neither as short nor as holding.
- Each round has the styles that lost their fabric or their partner in the round before. One that lost both is listed under its fabric.
- The consequences of a cut are all that its rounds show: the styles with their names, sketches, quantities and sales, and the fabrics that fall short with their lengths and approved surplus. So are the fabrics that it buys, with their meters, prices and costs. A change anywhere else doesn't stop the cut, even if it leaves a fabric that holds with nothing to spare.
- A change to the chain stops one press, even if it was changed back, and the next press cuts the chain that's then shown. A chain that has been drawn is never replaced without a warning that says what changed, which stays until it's dismissed.
- Back or Forward goes on with the preview that was left at that place in the tab's history, with its warning and any press that was due to be refused. A dismissed warning comes back if that press is still due. After a sign-out, or 20 other previews, the warning may only say that the chain differs.
- A link or a reload begins a new preview, unless the director has to sign in at its address first: then the one that the tab had there goes on.
- A preview offers to buy each short fabric that buying could save, given the choices so far. The meters are what it would still lack once the whole chain has run. Without a price, it asks for one.
- A fabric that only keeps a style together with others is offered too, even if no round lists it as short. Offers are in the order of the chain, and then come the fabrics that it doesn't list.
- Such an offer names the fabrics that it needs, beyond the ones already chosen, and none that it could do without. Its meters, cost and advice are true when just those are saved with it, and its styles and sales are what the whole group adds to the preview as it stands.
- If several groups would do, the offer names the one that keeps the fewest styles. A tie goes to the one that keeps more sales, and then to the one that keeps the fabric's older style. Prices play no part, so it may name a fabric that has none yet, even one that's been chosen.
- Anyone may choose offers or take them back, and each such step begins a new preview. The choices are in its address. One buys nothing if the chain doesn't need it, it keeps no style, or its fabric has no price.
- The director's note and the choices stay as styles are added to a cut or taken out of it, and the note stays as the choices change. Taking out the last style ends the preview, and both with it.
- Everyone sees a fabric's approvals, with who gave each, when and at what price. Those that were withdrawn stay in view, with who withdrew them. A director may withdraw any, even a cut's, and that cut's record doesn't change.
- Orders has each fabric with a style in the plan, by mill, at its present price. The order is the planned length or the minimum, whichever is more. A short fabric is listed apart with what it lacks, and isn't ordered.
- A fabric with no price is ordered, and each total of costs says that it leaves it out. An order that includes styles at risk names them.
- Mills whose names read alike are one, spelled as on the oldest of their fabrics under Orders.
- A mill's file is a CSV of its ordered fabrics, with their meters, prices and costs, and no total. It has semicolons between its cells, and decimal commas, whatever the screens have. A name that a spreadsheet would take for a number or a date, such as 2/60, has an apostrophe before it.
- Searching the collection's table clears its ticks.
- A style is at risk if its fabric is short, or if it would fall were all such styles cut together.
- Cuts can be undone in any order, unless a style would come back without its partner, or onto a fabric that a later cut lists as falling short, whatever the quantities are now. That refusal names the fabric as it's called now, and the newest such cut. If a partner is missing too, the refusal is about the partner.
- A style that comes back to a fabric that's short for any other reason is at risk.
- A cut shows its director's present name, and not the one that they had then.
- The sample's categories have no merchandisers until the director chooses them.
- A style, fabric or category can't be given another's name, whatever its case, its spacing or the invisible characters in it. People's names may be the same.
- A fabric or a category can be removed only while no style, even a fallen one, belongs to it. A fabric's approvals go with it, and a cut's record still shows what it bought.
- The sample collection can be loaded only into an empty plan. Removing it empties the plan again, along with whatever was added to it.
- The question before that says how many styles people have added, fallen ones included, or that there are none. An edited sample style isn't an added one. If a style is added before the answer, nothing is removed, and the director is told why.
- While the sample is loaded, the form for a new style says that the style will go with it.
