# Notes

## Rules that must always hold
1. A school is asked for rice only if its next delivery is due after today, and it keeps every lunch through that day. Entering a loss never raises its spare rice.
2. Transfers leave the district's total unchanged, to the gram.
3. A school that gives rice is made whole, and only once.
4. Use above the allowance is shown for review, and never cuts the children's planned portions.
5. A school's stock is what its records add up to, losses included, and is never below nothing.
6. Only a school's own cooks and teachers write its records, and no other school's people read them.
7. After a round, who is asked for how much doesn't depend on which proposals were open, unless a school declined that day.
8. After a round, no open proposal is for less than its `least_kg`, and all that it offers a school is under that school's gap plus `least_kg`. A round without `least_kg` raises no share, and drops none for being small.
9. When a run's delivery is sized, it, those before it and the school's own rice are enough for every planned lunch through `covers_through` and the reserve. Its planned weight is under one sack more than the school lacks.
10. Sending a transfer changes no weight that a run would plan, and correcting a day's use or loss upward never lowers one.
11. Undoing a send or a receipt straight away leaves each school's next delivery, gap and spare rice as they were.
12. Closed days with 0 meals change no round or run.

## Other rules
These are the ones that neither SPEC.md nor README.md gives.

**Days**
- A day ends at midnight in India. Monday to Friday have lunch, unless they're marked. A school's own mark comes before the district's.
- Portions and the calendar can't change for a day that's over, nor portions once any school has entered that day's meals.
- Today's portions have to be set before a school is added. Its records can be for any day from then to today, even one that isn't on the calendar.
- An entry of meals, use or loss is the day's total, and replaces the last. So correcting a loss downward puts that rice back, and the school may then spare it.
- A loss has the same limits and refusals as use, but is no part of `used_grams` or `above_allowance_grams`. It neither adds a lunch to the plan nor takes one off, and changes nothing that's owed.
- Review goes day by day, so using less on one day doesn't hide another, and a day is listed only once. Use with no meals entered is all above the allowance.
- The five latest days with meals go by date, and a corrected total counts as corrected. They serve the outlook, proposals and new deliveries alike, so a feast swells them all for five days. A meal total of nothing isn't one of the five, and adds no lunch to a holiday.
- A lunch whose use hasn't been entered weighs its planned weight, or its allowance if that's more, however long ago it was.
- The outlook goes 366 days ahead. `last_covered_day` is null if the stock covers no lunch that's still to be entered.

**Deliveries**
- A lorry may come after lunch, so one that's scheduled alone is sized for the days after its own. Its planned weight is then fixed. If portions or rolls change, the district schedules it afresh or adds a top-up.
- A delivery has arrived once it has a receipt, and may have several. Rice that belongs to no delivery changes no later one.
- A cook's weight is trusted. What a delivery is short or over goes on the school's next one, and a debt that's more than one delivery runs on into the one after. That includes a receipt for nothing against a far-off delivery, which only a cook can take back.
- An empty delivery whose day has passed is closed with a receipt for nothing. It shows 0 to send until then, and 0 received afterward. While it's closed it can't be moved or canceled, and that receipt can't be taken back.
- A closed delivery stays closed if it was empty when its own day ended, which it wasn't if rice stood entered against it then. One that was only emptied once it was overdue is reopened when a recall or a take-back leaves it as never empty, going by the receipts and transfers that still stand, in the order that they were entered. If they'd have emptied it at any point it stays closed, and what's owed goes on the next delivery.
- Taking back a cook's own receipt reopens an empty delivery even after its day. A make-up then goes on it, and it shows as overdue until the district moves or cancels it.

**Runs**
- A run gives each of its schools one ordinary delivery, even of nothing. The loading list has them in the order given, as they stand now, and a canceled delivery leaves it for good.
- A school lacks what it needs less what it has. It needs its lunches that are still to be entered, from today through `covers_through`, and `reserve_lunches` planned lunches at the portions of `covers_through`, whether or not that day has lunch. So a day's first entry of use, which replaces the planned lunch, can lower what a run plans.
- It has its stock less its unentered past lunches, but never below nothing. Add rice on the way, what it's owed (less than nothing for a debt), and the planned weights of its waiting deliveries that come before this one. Those are due earlier, overdue ones included, or were scheduled earlier for the same day. Later deliveries and unsent proposals don't count.
- Resizing, moving and canceling a run leave alone deliveries that have arrived, and empty ones whose day has passed, such as an overdue one that borrowing has emptied. Resizing keeps each delivery's id and day. Moving takes along those that were moved alone. A canceled run stays listed.
- When a run's delivery loses its last receipt or is reopened, it's canceled if the run was canceled while it was left alone. Otherwise it takes the run's day, even a past one, if the run was moved in that time, and else keeps its own. Its planned weight stays.
- `due_on` is checked before anything else, as for any delivery. It's then a 400 if `covers_through` isn't after it or is over 366 days from today, if a number is out of range, or if `school_ids` repeats a school or is empty, as its default is in a district with no schools. An unknown school or run is a 404. Resizing once `covers_through` has passed is a 409, `bad_day`.

**Rounds**
- The school that runs out first has its whole gap served first, by as many givers as it takes, from the nearest outward. Distance is in a straight line, and ties go to the school that joined first.
- Proposals are in whole kilograms. A gap is rounded up, and spare rice and what a school can repay are rounded down. The rest of a gap is `unbridged`.
- `least_kg` is a whole number, and anything else is a 400. A raised share counts in full against the gap, is repaid and made up in full, and once received is stock that a later round may ask for. A giver with less than `least_kg` left to spare, or left of what it had open before it declined, is passed over for the next nearest. No earlier share is cut or enlarged to make up for that. Holding and sending don't depend on `least_kg`.
- Of two open proposals that match a round's result, the oldest keeps its id, and counts in neither `proposed` nor `withdrawn`. A round withdraws the others even beyond its own distance, and leaves rice that's been sent alone.
- What a school that declined today had open includes proposals on hold. If a round withdraws one, a later round that day doesn't bring it back.
- A gap only runs to the next delivery, however small that is. Any shortage after it shows once it has arrived, or has gone to repay a debt.
- A school that runs short through heavy use or a loss borrows and repays like any other, so its gap comes back until the district schedules a top-up, or makes or resizes a run. Only the district adds rice.

**Transfers**
- A school whose next delivery is due today or overdue has its open proposals on hold, even if that delivery brings only a make-up. A proposal can't be sent while it's on hold, so a cook marks it as sent before the rice leaves. If a gap only shrinks, or a more urgent one opens, it can still be sent until the next round.
- A transfer is sent and received whole, and both schools' deliveries are adjusted when it's sent. While it's on the way it's left out of `last_covered_day` and `first_short_day`, which count only the stock. Rice that's lost on the way is received, and entered as a loss.
- Transfers are numbered across the district, so a school can tell how many there have been. Receipts and deliveries are numbered for each school.

**Records from before an upgrade**
- A closing receipt from before the migration `add_is_closing` counts as a cook's own, and can be taken back.
- Receipts and sends from before `number_receipts` go by their days, and a delivery whose mistake was undone before then stays closed.
- A delivery doesn't follow a move or a cancellation of its run from before `add_missed_run_changes`.
