# Reviews

## 2027-01-08, at 2537b7a
One bug. In the cases below every day has lunch, a lunch is 10 kg, and the schools are at one place and join on day 1.

### Tried
- **On the built server:** odd values of `least_kg`, dates, ids, names and fields; paging one item at a time; strangers, wrong roles and another school's ids; 16 callers at once on a send, a receive or recall, and one idempotency key; three kills during 2,000 retried receipts; and README.md's example. Nothing was wrong, lost or counted twice.
- **With 2,000 schools:** three years of records, 365 settings of the portions, a vacation for each school, and 90 days of use not entered. The slowest request took 2.1 s. A run that large, repeated under its key, gets a 409 `already_done` in place of its loading list, and is made only once.
- **On the server with a test clock:** overdue and empty deliveries, mistakes that are undone, and the gaps that README.md and NOTES.md name.

### Bug: undoing a mistake marks an overdue delivery as arrived, for good
**By a recall.** A holds 300 kg, and has a delivery on day 10. B cooks its last 10 kg on day 1, and its only delivery, of 40 kg that day, doesn't come. On day 2 a round proposes 40 kg from A to B. A's cook marks it as sent by mistake, and the district recalls it at once.
- *Right answer:* B is as it was before the send, with 40 kg overdue and a gap of 40 kg, which the next round bridges. README.md says that a recall undoes a transfer, and NOTES.md that a school whose delivery is overdue is bridged.
- *What it did:* the delivery shows `received_grams` 0 and nothing to send. B is owed 40 kg, but has no rice, no next delivery and a `gap_grams` of 0. A round proposes nothing, and lists B in `without_delivery` and not in `unbridged`. Moving the delivery is a 409 `arrived`, and taking back its receipt is a 409 `closed`. If the district schedules the 40 kg afresh, it's told to send 80.
- With `least_kg`, a small gap is enough. B holds 48 kg, a run's 50 kg is overdue, and a round with `least_kg=50` raises its 2 kg share. After the send and the recall the run has 0 kg to send, even when it's resized.

**By a receipt that's taken back.** A and B are as in the first case, but the overdue delivery is of 200 kg. On day 2 a scheduled top-up of 25 kg comes. B's cook enters it as 250 kg, takes that receipt back at once, and enters 25.
- *Right answer:* the same as without the slip, which is 200 kg overdue, a gap of 15 kg and a proposal for it.
- *What it did:* the 200 kg delivery has arrived with nothing, and can't be moved. B's gap is 0, and a round proposes nothing. If B also has 200 kg due on day 22, that becomes 400 kg, and its gap is 185 kg.

NOTES.md does close a delivery that's left empty, after its day. But these were due in full when their day ended, and were empty only between a mistake and its undoing.

### For the owner to decide
Each was seen, and follows the written rules. In the first two a school gives rice that it needs, and neither README.md nor NOTES.md warns of it.
1. **Should a lower roll apply to past lunches?** A holds 74 kg, has a delivery on day 8, and enters neither meals nor use for days 1 to 5. On day 6 its roll is cut from 100 to 80, so those five lunches now count as 8 kg each. It's asked for 10 kg, and sends it. Once the five days are entered at 10 kg, it's 10 kg short.
2. **Should a cook be able to take back an entry of use?** A holds 50 kg, just enough through its delivery on day 5. On the morning of day 2 its cook enters day 1's use under day 2, corrects that to 0, and enters it under day 1. Today's lunch stays off the plan, so A is asked for 10 kg, sends it, and is a lunch short.
3. **Should rice be sent after the giver's lorry is loaded?** A holds 150 kg, and a run for day 5 plans it 50, to last through day 20. With `least_kg=100` it sends 100 kg for a gap of 2. If the lorry brings just the 50, A is covered through day 10. It's owed 100 kg, but shows no gap and can't borrow until the district schedules another delivery.
4. **Should a late run take its empty deliveries along?** A run for day 2 plans nothing for A, and doesn't leave. On day 3 A loses its rice, and the run is moved to day 5 and resized. It still plans nothing for A.
5. **Should a raised share be allowed to empty the next delivery?** B is 2 kg short of a 10 kg top-up on day 5, and its next delivery is on day 20. Sending a share raised to 10 kg empties the top-up, and B's gap goes from 2 kg to 142. That shortage would otherwise have shown on day 5.
6. **Should `least_kg` give way when a school would go short?** At 10, a gap of 2 kg stays `unbridged` though the only giver can spare 9. If a giver declined another school that day, that round withdraws its 2 kg proposal, and a plain round that day doesn't bring it back.

These can also hurt, but earlier tickets settled them:
- A school that a run plans nothing for shows no gap when it loses its rice.
- A school that went four days without rice, and didn't enter them, was sent 60 kg over three rounds for 20 kg of lunches.
- A cook's receipt for nothing against a far-off delivery of 500 kg took the next one from 200 kg to 700. The district can't cancel it, and `/review` doesn't show it.
- Taking back a cook's own receipt for nothing put a 30 kg make-up on a delivery whose day had passed.

### What's called proved
README.md's list is reworded as shorter rules, and now says that:
- The claims count the covered lunches. The dates `last_covered_day` and `first_short_day` are only tested.
- A school with no delivery that brings rice has no gap, and an empty delivery is never overdue.
- Rice on the way comes off a gap only while the next delivery stays the same. A send can change that, as in question 5.
- A run's delivery is enough when it's sized, and only if the earlier ones come.
- A make-up is proved for what's to be sent, and not for what a lorry brings.
- Which deliveries are closed is only tested, and that's where the bug shows. That a delivery with several receipts counts once is checked by the database, and isn't proved.
