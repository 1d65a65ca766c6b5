# Notes

## Open questions for the owner
- Should a gap come from one giver where it can? The ticket on five faults expects 1,000 transfers of 40 kg in its case 8. With every school at one place the same rice goes in 1,091, with or without the closed days, since a giver's 220 kg is five gaps and a half. Rounds are left as they were, and the test places the schools in pairs.

## Rules that must always hold
1. A school is asked for rice only if its next delivery is due after today, and it keeps every lunch through that day. Entering a loss never raises its spare rice.
2. Transfers leave the district's total unchanged, to the gram.
3. A school that gives rice is made whole, and only once.
4. Use above the allowance is shown for review, and never cuts the children's planned portions.
5. A school's stock is what its records add up to, losses included, and is never below nothing.
6. Only a school's own cooks and teachers write its records, and no other school's people read them.
7. After a round, who is asked for how much doesn't depend on which proposals were open, unless a school declined that day.
8. When a run's delivery is sized, it, those before it and the school's own rice are enough for every planned lunch through `covers_through` and the reserve. Its planned weight is under one sack more than the school lacks.
9. Sending a transfer changes no weight that a run would plan.
10. Correcting a day's use or loss upward never makes a run plan less for that school.
11. After a round, no open proposal is for less than that round's `least_kg`.
12. All that a round offers a school is under its gap plus `least_kg`.
13. A round without `least_kg` raises no share, and drops none for being small.
14. Undoing a send or a receipt straight away leaves each school's next delivery, gap and spare rice as they were.
15. Closed days with 0 meals change no round or run.

## Other rules
**Days**
- A day ends at midnight in India. Monday to Friday have lunch, unless they're marked. A school's own mark comes before the district's.
- Portions and the calendar can't change for a day that's over, nor portions once any school has entered that day's meals. If a past day had no lunch, its cook enters 0 grams.
- Today's portions have to be set before a school is added. Its records can be for any day from then to today, even one that isn't on the calendar.
- An entry of meals, use or loss is the day's total, and replaces the last. So correcting a loss downward puts that rice back, and the school may then spare it.
- Spoiled or lost rice is entered as a loss, which has the same callers, limits and refusals as use. It lowers the stock and the district's total. It neither adds a lunch to the plan nor takes one off, and changes nothing that's owed, nor any delivery until its run is resized.
- A loss is no part of `used_grams` or `above_allowance_grams`. A day with any loss is listed for review, once. Spoiled rice that was entered as use stays use.
- Each age group is planned for its roll, or its largest total in the school's five latest days that had any meals, whichever is more. Latest goes by date, and a corrected total counts as corrected. This serves the outlook, proposals and new deliveries alike, so a feast swells them all for those five days.
- A meal total of nothing changes no plan. It adds no lunch to a holiday, and isn't one of those five days.
- Review goes day by day, so using less on one day doesn't hide another. Use with no meals entered is all above the allowance.
- A lunch whose use hasn't been entered counts against the stock at its planned weight, or at its allowance if that's more, however long ago it was. But a gap is never more than the lunches from today on.
- The outlook goes 366 days ahead. `last_covered_day` is null if the stock covers no lunch that's still to be entered.

**Deliveries**
- A lorry may come after lunch, so a school needs its own rice on a delivery's day, and one that's scheduled alone is sized for the days after.
- A delivery's planned weight is fixed when it's scheduled, and only resizing its run changes it. If portions or rolls change, the district does that, schedules it afresh, or adds a top-up.
- A delivery has arrived once it has a receipt, and may have several. Rice that belongs to no delivery changes no later one.
- A cook's weight is trusted. What a delivery is short or over goes on the school's next one, so a giver is made whole by rice that arrived. That includes a receipt for nothing against a far-off delivery, which only a cook can take back.
- A debt that's more than one delivery runs on into the next. A delivery that's left empty isn't a school's next one, and after its day it's closed with a receipt for nothing. While it's closed it can't be moved or canceled, and that receipt can't be taken back.
- One that was empty when its own day ended stays closed. One that was only emptied once it was overdue loses that receipt when a recall or a take-back leaves it as never empty, going by the receipts and transfers that still stand, in the order that they were entered. If they'd have emptied it at any point it stays closed, and what's owed goes on the next delivery.
- A delivery whose day ended with rice entered against it wasn't empty then, even if that receipt is taken back.
- Receipts and sends from before the migration `number_receipts` go by their days. The upgrade doesn't reopen a delivery whose mistake had already been undone.
- Taking back a cook's own receipt, or one from before the migration `add_is_closing`, reopens an empty delivery even after its day. A make-up then goes on it, and it shows as overdue until the district moves or cancels it.
- A school whose next delivery is due today or overdue has nothing to spare, even if that delivery brings only a make-up, and its open proposals are on hold. If it's overdue, the school is bridged through three days from today. One with no delivery neither gives nor borrows, and is listed in `without_delivery`.

**Runs**
- A run gives each of its schools one ordinary delivery, even of nothing. Its planned weight is what the school needs less what it has, never below nothing, rounded up to whole sacks. Make-ups and debts then adjust `grams_to_send`.
- A school needs its lunches that are still to be entered, from today through `covers_through`, as the outlook weighs them. Its reserve is `reserve_lunches` planned lunches at the portions of `covers_through`, whether or not that day has lunch.
- It has its stock less its unentered past lunches, but never below nothing. Add rice on the way, what it's owed (less than nothing for a debt), and the planned weights of its waiting deliveries that come before this one. Those are due earlier, overdue ones included, or were scheduled earlier for the same day. Later deliveries and unsent proposals don't count.
- A day's first entry of use isn't a correction. It replaces the planned lunch, so a light day can lower what a run plans.
- The loading list has the schools in the order given, as they stand now. A canceled delivery leaves it for good.
- Resizing, moving and canceling a run leave alone deliveries that have arrived, and empty ones whose day has passed. Such an empty one shows 0 to send until it's closed, and 0 received from then on. Resizing keeps each delivery's id and day. Moving takes along those that were moved alone. A canceled run stays listed.
- When a run's delivery loses its last receipt, it's canceled if the run was canceled while it counted as arrived. Otherwise it takes the run's day, even a past one, if the run was moved in that time, and else keeps its own. Its planned weight stays. The same goes for an emptied one that a recall or a take-back reopens. Changes from before the migration `add_missed_run_changes` aren't followed.
- A school that borrows all that an overdue delivery would bring leaves that one empty and past its day, so resizing doesn't reach it unless a recall reopens it.
- `due_on` is checked before anything else, as for any delivery. It's then a 400 if `covers_through` isn't after it or is over 366 days from today, if a number is out of range, or if `school_ids` repeats a school or is empty, as its default is in a district with no schools. An unknown school or run is a 404. Resizing once `covers_through` has passed is a 409, `bad_day`.

**Transfers**
- Proposals are made when the district asks. The school that runs out first has its whole gap served first, from the nearest schools, and ties go to the school that joined first.
- For that order, a school runs out at the first lunch from today on that its stock and the rice on its way can't cover, counted as in its gap. The outlook's `last_covered_day` and `first_short_day` count only the stock.
- Nearby is 10 km in a straight line, unless the district asks for another distance.
- Each round shares out the rice as if no proposal were open. An open proposal that matches the result in giver, receiver and weight keeps its id (the oldest, if two match), and counts in neither `proposed` nor `withdrawn`. All other open ones are withdrawn, including any beyond that round's distance. Rice that's been sent is untouched.
- A gap only runs to the next delivery, however small that is. Any shortage after it shows once it has arrived, or has gone to repay a debt.
- Proposals are in whole kilograms. A gap is rounded up, and spare rice down.
- A round's `least_kg` is a whole number from 1 to 100, and defaults to 1. Anything else is a 400. A smaller share is raised to it, and counts in full against the gap. A larger one stays as it is. Holding and sending don't depend on it.
- A school with less than `least_kg` left to spare is passed over for the next nearest, since raising its share would break rule 1. Nor is a share proposed if what the receiver can still repay, or what a school that declined had open, is under `least_kg`. No earlier share is cut or enlarged to make up for that.
- A raised share is repaid and made up in full. Once received, the extra rice is stock like any other, which a later round may ask for.
- A school borrows no more than its scheduled deliveries can repay, rounded down. The rest of its gap is listed as `unbridged`, until the district schedules more.
- A school that runs short through heavy use or a loss borrows and repays like any other, so its gap comes back until the district schedules a top-up, or makes or resizes a run. Only the district adds rice.
- A proposal is on hold while its giver can't spare all that it has been asked for, or its receiver has no gap or can't repay all that it has been offered. It can't be sent then, so a cook marks it as sent before the rice leaves.
- If a gap shrinks, or a more urgent one opens, a proposal can still be sent until the next round.
- Both schools' deliveries are adjusted when the rice is sent. A transfer is sent and received whole, and counts against its receiver's gap for as long as it's on the way. Rice that's lost on the way is received, and entered as a loss.
- Rice on the way counts only toward lunches from today on. Once received, it's stock like any other.
- A school that declined today is asked, for each receiver, for no more than it still had open to that receiver, on hold or not. So if a round withdraws such a proposal for being under `least_kg`, a later round that day doesn't bring it back.
- Transfers are numbered across the district, so a school can tell how many there have been. Receipts and deliveries are numbered for each school.
