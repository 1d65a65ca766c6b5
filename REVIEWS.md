# Reviews
Both bugs below are fixed, as are questions 7 to 10. The owner settled the other questions as things stand.

## 2027-01-08, at 2537b7a
One bug. In the cases below every day has lunch, a lunch is 10 kg, and the schools are at one place and join on day 1.

### Tried
- **On the built server:** odd values of `least_kg`, dates, ids, names and fields; paging one item at a time; strangers, wrong roles and another school's ids; 16 callers at once on a send, a receive or recall, and one idempotency key; three kills during 2,000 retried receipts; and README.md's example. Nothing was wrong, lost or counted twice.
- **With 2,000 schools:** three years of records, 365 settings of the portions, a vacation for each school, and 90 days of use not entered. The slowest request took 2.1 s. A run that large, repeated under its key, gets a 409 `already_done` in place of its loading list, and is made only once.
- **On the server with a test clock:** overdue and empty deliveries, mistakes that are undone, and the gaps that README.md and NOTES.md name.

### Bug: undoing a mistake marks an overdue delivery as arrived, for good
**By a recall.** A holds 300 kg, and has a delivery on day 10. B cooks its last 10 kg on day 1, and its only delivery, of 40 kg that day, doesn't come. On day 2 a round proposes 40 kg from A to B. A's cook marks it as sent by mistake, and the district recalls it at once.
- *Right answer:* B is as it was before the send, with 40 kg overdue and a gap of 40 kg, which the next round bridges. README.md says that a recall undoes a transfer, and NOTES.md that a school whose delivery is overdue is bridged.
- *What it did:* the delivery shows `received_grams` 0 and nothing to send. B is owed 40 kg, but has no rice, no next delivery and a `gap_grams` of 0. A round proposes nothing, and lists B in `without_delivery` and not in `unbridged`. Moving the delivery is a 409 `arrived`, and taking back its receipt is a 409 `closed`. If the district schedules the 40 kg afresh, it's told to send 80.
- With `least_kg`, a small gap is enough. B holds 48 kg, a run's 50 kg is overdue, and a round with `least_kg=50` raises its 2 kg share. After the send and the recall the run has 0 kg to send, even when it's resized.

**By a receipt that's taken back.** A and B are as in the first case, but the overdue delivery is of 200 kg. On day 2 a scheduled top-up of 25 kg comes. B's cook enters it as 250 kg, takes that receipt back at once, and enters 25.
- *Right answer:* the same as without the slip, which is 200 kg overdue, a gap of 15 kg and a proposal for it.
- *What it did:* the 200 kg delivery has arrived with nothing, and can't be moved. B's gap is 0, and a round proposes nothing. If B also has 200 kg due on day 22, that becomes 400 kg, and its gap is 185 kg.

NOTES.md does close a delivery that's left empty, after its day. But these were due in full when their day ended, and were empty only between a mistake and its undoing.

### For the owner to decide
Each was seen, and follows the written rules. In the first two a school gives rice that it needs, and neither README.md nor NOTES.md warns of it.
1. **Should a lower roll apply to past lunches?** A holds 74 kg, has a delivery on day 8, and enters neither meals nor use for days 1 to 5. On day 6 its roll is cut from 100 to 80, so those five lunches now count as 8 kg each. It's asked for 10 kg, and sends it. Once the five days are entered at 10 kg, it's 10 kg short.
2. **Should a cook be able to take back an entry of use?** A holds 50 kg, just enough through its delivery on day 5. On the morning of day 2 its cook enters day 1's use under day 2, corrects that to 0, and enters it under day 1. Today's lunch stays off the plan, so A is asked for 10 kg, sends it, and is a lunch short.
3. **Should rice be sent after the giver's lorry is loaded?** A holds 150 kg, and a run for day 5 plans it 50, to last through day 20. With `least_kg=100` it sends 100 kg for a gap of 2. If the lorry brings just the 50, A is covered through day 10. It's owed 100 kg, but shows no gap and can't borrow until the district schedules another delivery.
4. **Should a late run take its empty deliveries along?** A run for day 2 plans nothing for A, and doesn't leave. On day 3 A loses its rice, and the run is moved to day 5 and resized. It still plans nothing for A.
5. **Should a raised share be allowed to empty the next delivery?** B is 2 kg short of a 10 kg top-up on day 5, and its next delivery is on day 20. Sending a share raised to 10 kg empties the top-up, and B's gap goes from 2 kg to 142. That shortage would otherwise have shown on day 5.
6. **Should `least_kg` give way when a school would go short?** At 10, a gap of 2 kg stays `unbridged` though the only giver can spare 9. If a giver declined another school that day, that round withdraws its 2 kg proposal, and a plain round that day doesn't bring it back.

These can also hurt, but earlier tickets settled them:
- A school that a run plans nothing for shows no gap when it loses its rice.
- A school that went four days without rice, and didn't enter them, was sent 60 kg over three rounds for 20 kg of lunches.
- A cook's receipt for nothing against a far-off delivery of 500 kg took the next one from 200 kg to 700. The district can't cancel it, and `/review` doesn't show it.
- Taking back a cook's own receipt for nothing put a 30 kg make-up on a delivery whose day had passed.

### What's called proved
README.md's list is reworded as shorter rules, and now says that:
- The claims count the covered lunches. The dates `last_covered_day` and `first_short_day` are only tested.
- A school with no delivery that brings rice has no gap, and an empty delivery is never overdue.
- Rice on the way comes off a gap only while the next delivery stays the same. A send can change that, as in question 5.
- A run's delivery is enough when it's sized, and only if the earlier ones come.
- A make-up is proved for what's to be sent, and not for what a lorry brings.
- Which deliveries are closed is only tested, and that's where the bug shows. That a delivery with several receipts counts once is checked by the database, and isn't proved.

## 2027-01-08, a second review, at 1860111
One new bug, which takes a large district some years to reach. The code hasn't changed, so the bug above is still open.

### Tried
All of this was on the built server, apart from the clock's edges. Days were passed by moving the stored dates back, and long histories were loaded by SQL.
- **Two copies on one database:** about 7,000 random writes from 24 callers over 20 days, with the database's connections cut five times. There was no 500, and each day the totals added up and no school was asked for more than it could spare. A token that one copy revoked was refused by the other at once, and 200 schools entered use and meals together without a refusal.
- **Keeping the data:** a dump and restore, and an upgrade from the first finished build (5216f1b) with rice on the way. The answers were the same afterward.
- **Edges:** midnight in India, a leap day, a clock set back over midnight, the poles, equally near givers, rolls of 0 and of 30,000, and bad paging cursors. Nothing was wrong.
- **Records that pile up, for 2,000 schools:** 600,000 withdrawn proposals with three years of weekly deliveries, and a full calendar for each school. No request took over 3 s. Days with no meals gave the bug.

### Bug: years of holidays entered as no meals stop every round, and the district's runs
There are 2,000 schools with five years of records. They close at weekends, in April and May, and for ten days each in September and December. Every lunch has its meals and its use. For each closed day the teacher entered 0 meals, and the cook entered nothing, which makes 1,624,000 such days in all. Half of the schools are 40 kg short of a delivery next week, and the rest have rice to spare.
- *Right answer:* the same as without those entries, which is 1,000 proposals in 2.6 s, and a run for every school in 0.3 s. NOTES.md allows records for a day that isn't on the calendar, and says that a meal total of nothing changes no plan.
- *What it did:* `POST /proposals` and `POST /runs` are a 500, "this needs more than a request's memory limit of 268435456 bytes", and save nothing. A restart or a smaller `within_km` doesn't help. For a run that was already made, resizing is a 500 too, and its loading list is a 507.
- *When:* three years (980,000 such days) worked. From 1,200 days to four years it failed on a server that had been in use, and worked on one that had just started. Five years always failed, though not with 500 schools.
- It works again once those days have 0 grams of use. Nothing tells a cook to enter that, and they aren't in `unrecorded_days`.

### For the owner to decide
Each was seen, and follows the written rules. Every day has lunch, a lunch is 10 kg, the schools are at one place, and today is day 0. In the first four a school is asked for rice that it turns out to need.

7. **Should a make-up go on an empty delivery whose lorry has gone?** A holds 250 kg, has a delivery on day 20, and can spare 40. Today's run planned it nothing, and has reached its only other school. B lacks 150 kg, and A sends the 40. That make-up goes on today's empty delivery, so A's spare rice *rises* to 200 kg, and a second round asks it for 110 more. It's then covered only through day 9, unless another lorry goes. Unlike in question 3, A is asked on the strength of a delivery that was never going to come.
8. **Should a school give on the day that its own lorry is due?** A holds 100 kg, and today's delivery hasn't come. It's asked for 90, and sends it. If that lorry is a day late, A has no rice tomorrow.
9. **Should a delivery that's reopened follow its run?** A holds 150 kg, and is in a run for day 4. Its cook enters a 20 kg top-up against the run's delivery by mistake. The district moves the run to day 15, and then the cook corrects the receipt. A's delivery is still on day 4, so it's asked for 120 kg, where without the slip it's asked for 10. If the run was canceled, that delivery comes back too, and the run that replaces it plans A nothing in place of 200 kg.
10. **Should a parameter in the wrong place be refused?** `PUT /calendar?school_id=3`, closing two days, is a 204 that closes them for every school. One with nothing to spare was then asked for 20 kg. Likewise, canceling a run with a body of `{"school_ids":[1]}` cancels all of it, and a send with `{"grams":1000}` sends the whole 40 kg.
11. **Should the rest of a part load be able to come late?** B holds 10 kg, and 20 kg of its only delivery of 200 comes. Moving the rest to day 6 is a 409 `arrived`. B runs out after day 2, but has no gap and is offered nothing. If the district schedules the other 180 kg, it's told to send 360.
12. **Should meals far above the roll be shown for review?** B's teacher enters 1,000 meals for 100, and `/review` is empty. A round offers B all 250 kg of the spare rice, and withdraws the 30 kg for a school that's really short. A delivery that's scheduled alone for 20 lunches is 2,000 kg, and stays so once the meals are corrected.
13. **Should rice that's long overdue still count as coming?** README.md or NOTES.md names both of these:
    - A's 200 kg comes on day 0, and its cook uses it but enters nothing for 16 days. A run then plans 50 kg, where with the receipt it plans 200.
    - B's delivery is overdue, and 40 kg is sent to it but never marked as received. Ten days later B still has no gap, and is in neither `unbridged` nor `without_delivery`.
