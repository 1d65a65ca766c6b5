# Rice for School Lunches

This is an HTTP service for a district whose schools cook rice for lunch. Teachers enter the meals that they served, and cooks enter the rice that they received and used. The service compares the two, and lists any use above the allowance for the district to review.

It also works out how long each school's rice will last. When a delivery will come too late, it proposes transfers from nearby schools, and adjusts the next deliveries so that the givers are made whole. It can plan a lorry's whole run by what each school lacks.

## Trying it
You need Stet, Postgres 14 or later, bash, curl 7.82 or later, jq and GNU date. Run these blocks in one shell, from the project's folder. They expect a new database. The comments that begin with `#>` show what you'll see.

First build the server, and start it on a development database, with its log in tmp/server.log.

```sh
stet build
export ADMIN_TOKEN=$(openssl rand -hex 16)
kit/bin/with-database tmp/main > tmp/server.log 2>&1 &
server=$!
curl -s -o /dev/null --retry 30 --retry-delay 1 --retry-connrefused 127.0.0.1:8080/healthz

call() { curl -s -X "$2" "127.0.0.1:8080$3" -H "Authorization: Bearer $1" ${4:+--json "$4"} | jq -c .; }
district() { call "$ADMIN_TOKEN" "$@"; }
day() { TZ=Asia/Kolkata date -d "+$1 days" +%F; }
sign_up() {
  id=$(district POST /accounts '{"name":"A '$1'","role":"'$1'","school_id":'$2'}' | jq .id)
  district POST /accounts/$id/token | jq -r .token
}
```

The district sets the portions and the calendar, and adds two schools. Each feeds 100 children at 100 g, so a lunch takes 10 kg. Each has a delivery due in six days, with rice for the twenty days after that.

```sh
district PUT /portions/$(day 0) '{"pre_primary":50,"lower_primary":100,"upper_primary":150}'
district PUT /calendar '{"from":"'$(day 0)'","through":"'$(day 26)'","mark":"open"}'
for n in 1 2; do
  district POST /schools '{"name":"School '$n'","place":{"latitude":10.0'$n',"longitude":76.3},
    "roll":{"pre_primary":0,"lower_primary":100,"upper_primary":0}}'
  district POST /schools/$n/deliveries '{"due_on":"'$(day 6)'","covers_through":"'$(day 26)'"}'
done
#> {"id":1}
#> {"id":1000000001,"planned_grams":200000}
#> {"id":2}
#> {"id":2000000001,"planned_grams":200000}
teacher1=$(sign_up teacher 1) cook1=$(sign_up cook 1) cook2=$(sign_up cook 2)
```

The first school has 150 kg in its store. Today it serves 100 meals and cooks 12 kg, so the district's review shows it 2 kg above its allowance.

```sh
call $cook1 POST /schools/1/receipts '{"day":"'$(day 0)'","sacks":3,"grams":150000,"delivery_id":null}' | jq -c '{sacks, grams}'
#> {"sacks":3,"grams":150000}
call $teacher1 PUT /schools/1/days/$(day 0)/meals '{"pre_primary":0,"lower_primary":100,"upper_primary":0}'
call $cook1 PUT /schools/1/days/$(day 0)/use '{"grams":12000}'
district GET /review | jq -c '.items[] | {school_id, allowance_grams, used_grams, above_allowance_grams}'
#> {"school_id":1,"allowance_grams":10000,"used_grams":12000,"above_allowance_grams":2000}
```

The second school has no rice, and needs 70 kg for its lunches through the day of its delivery. That's its *gap*. The district asks for a *round* of proposals, and the first school is asked for those 70 kg, which it can spare.

```sh
district GET /outlook | jq -c '.items[] | {school_id, stock_grams, gap_grams, spare_grams}'
#> {"school_id":1,"stock_grams":138000,"gap_grams":0,"spare_grams":78000}
#> {"school_id":2,"stock_grams":0,"gap_grams":70000,"spare_grams":0}
district POST /proposals
#> {"proposed":1,"withdrawn":0,"unbridged":[],"without_delivery":[]}
call $cook1 GET /schools/1/transfers | jq -c '.items[] | {id, to: .receiver.name, grams, state}'
#> {"id":1,"to":"School 2","grams":70000,"state":"proposed"}
```

One cook sends the rice, and the other receives it. The giver's next delivery grows by 70 kg, which is its *make-up*, and the receiver's shrinks by as much. The last line stops the server.

```sh
call $cook1 POST /schools/1/transfers/1/send
call $cook2 POST /schools/2/transfers/1/receive
district GET /outlook | jq -c '.items[] | {school_id, stock_grams, next_delivery: .next_delivery.grams}'
#> {"school_id":1,"stock_grams":68000,"next_delivery":270000}
#> {"school_id":2,"stock_grams":70000,"next_delivery":130000}
kill $server
```

## Running it for a district
Set ADMIN_TOKEN to a secret of at least 16 bytes and DATABASE_URL to a Postgres database, and start the program. It makes and upgrades its own tables, and listens on 127.0.0.1:8080 unless HOST or PORT is set.

For 2,000 schools with years of records, a round or a run takes up to about 2 s. While many cooks are writing, one can take up to 7 s, hold up their writes for a few seconds, or get a 503, which changes nothing and can be retried. Moving or canceling an overdue run can take 10 s if every school has an empty delivery to be closed, so do that when the cooks aren't writing.

## Routes
Weights are whole grams, and days are written as 2027-03-01. The age groups are `pre_primary`, `lower_primary` and `upper_primary`. A list has `items`, and a `next` to pass as `?after=` if there are more. Send an `Idempotency-Key` header with a POST that you may retry. A 409 has a `code` that says why.

A POST, PUT, PATCH or DELETE is a 400, and changes nothing, if it has a query parameter that its route doesn't take, or a body where its route takes none. An empty body or `{}` counts as none. Who may call is checked first. A GET ignores what it doesn't take.

| Who | Route | What it does |
|-|-|-|
| District | `POST /accounts`, `GET /accounts` | `{name, role, school_id}`. A role is `cook`, `teacher` or `district`, which has no school |
| | `POST` or `DELETE /accounts/:id/token` | Replaces or revokes a token |
| | `PUT /portions/:day` | Grams for each age group, from that day on |
| | `PUT /calendar` | `{from, through, mark}`, with a `school_id` for one school. A mark is `open`, `closed` or `usual` |
| | `POST /schools`, `PUT /schools/:id`, `GET /schools` | `{name, place, roll}` |
| | `POST /schools/:id/deliveries` | `{due_on, covers_through}`, sized by the children fed, or `{due_on, grams}` |
| | `PATCH` or `DELETE /schools/:id/deliveries/:id` | Moves it to `{due_on}`, or cancels it |
| | `POST /runs` | `{due_on, covers_through, school_ids, reserve_lunches, sack_grams}` gives each school a delivery of what it lacks, in whole sacks. The last three default to every school, 3 (0 to 20) and 50000 (1000 to 100000) |
| | `GET /runs`, `GET /runs/:id` | The runs, newest first, or one's loading list: each school's `grams_to_send`, in `sacks` and `loose_grams` |
| | `POST /runs/:id/resize` | Sizes its waiting deliveries afresh, from today's records |
| | `PATCH /runs/:id`, `POST /runs/:id/cancel` | Moves the run and its waiting deliveries to `{due_on}`, or cancels those |
| | `POST /proposals?within_km=10&least_kg=1` | Shares out the spare rice afresh as proposals, and lists the gaps that it couldn't bridge. A share under `least_kg` (1 to 100) is raised to it, or isn't proposed if it can't be |
| | `POST /transfers/:id/decline` or `/recall` | Declines for a giver, or undoes a transfer that was sent and not received |
| | `GET /review` | The days with use above the allowance, or with any loss |
| | `GET /outlook`, `/transfers?state=`, `/totals` | The whole district's |
| Cook | `POST /schools/:id/receipts` | `{day, sacks, grams, delivery_id}`. The id is null for an opening stock |
| | `DELETE /schools/:id/receipts/:id` | Takes back a mistake |
| | `PUT /schools/:id/days/:day/use` | `{grams}` that were cooked |
| | `PUT /schools/:id/days/:day/loss` | `{grams}` that were spoiled or lost |
| | `POST /schools/:id/transfers/:id/send`, `/decline` or `/receive` | The giver sends or declines, and the receiver receives |
| Teacher | `PUT /schools/:id/days/:day/meals` | Meals for each age group |
| A school's people, and the district | `GET /schools/:id/outlook` | Its stock, last covered day, next delivery, gap and spare rice |
| | `GET /schools/:id/days?from=&through=` | Meals, allowance, use and loss, by day and in all |
| | `GET /schools/:id/deliveries` | Each one's planned weight, and its `grams_to_send` after transfers |
| | `GET /schools/:id`, and its `/receipts`, `/transfers` and `/calendar?from=&through=` | |
| Anyone signed in | `GET /portions` | |

A transfer goes from `proposed` to `sent` to `received`, or ends as `declined`, `withdrawn` or `recalled`. A proposal that no longer stands is shown as `on_hold`, and is listed under `?state=proposed`. NOTES.md has the finer rules.

## Advice for the district
- **Send `least_kg` with every round that should have it.** It isn't remembered, so a round without it withdraws the raised proposals and makes small ones again. A high one can leave a gap `unbridged` that a lower one would bridge, since the giver has to spare that much and the receiver has to repay it.
- **Resize a run before loading it.** Nothing else changes a planned weight, so until then the list doesn't allow for rice that has been used or lost since it was sized. If a school is in several runs, resize the earliest first, since each counts those before it.
- **Keep a delivery scheduled for every school.** One that has none neither gives nor borrows, and nor does one that a run plans nothing for, since an empty delivery isn't a next one. A round lists it in `without_delivery`, however much rice it holds, and it shows no gap if it loses that rice. It can give and borrow again once it has any delivery that brings rice, such as one in the following run.
- **To send the rest of a part load, schedule a delivery with `grams` 0.** The first delivery has arrived and can't be moved, but the school is owed what was short, and its next delivery carries that. Scheduling the missing weight itself would send it twice.
- **Have the cook enter past lunches before you lower a roll.** Those whose use hasn't been entered are weighed at today's roll, unless the meals that were entered show more. So a lower roll makes them lighter, and the school may be asked for rice that it has already cooked.

## Advice for a cook
- **Enter 0 grams of use for a day without rice.** The records can't say whether a lunch that wasn't entered was cooked, so it counts against the stock. Rice on the way counts only toward lunches from today on, but once it's received, it's stock like any other. So a school that went without is then offered rice again, until those days are entered.
- **Check the day before you enter its use.** An entry can be corrected, but not taken back. Use that was entered under today by mistake, and corrected to 0, leaves today's lunch off the plan. The school may be asked for that lunch's rice until its real use is entered.
- **To correct a receipt's weight, enter the right receipt first,** and then take back the wrong one. A run's delivery that loses its last receipt follows any move or cancellation of the run since it arrived, and once it's canceled nothing can be entered against it.

## What is proved
The compiler proves these rules, for whatever rows the database returns. In them, a school's next delivery is the first that brings it rice, and an empty one is never overdue.

**Givers**
- A school that gives all that a round asks of it still has every planned lunch through the day of its next delivery.
- The same goes for a proposal that isn't on hold, and no route sends one without checking that in the same transaction.
- A school is asked for nothing if its next delivery is due today or overdue, or it has none.
- A loss comes off a school's spare rice.

**Lunches and portions**
- A school's plan has each lunch whose use is still to be entered, up to a year ahead, once and in order. Entering a day's use takes just that day off it.
- Each lunch has a whole portion for every child. An age group counts as its roll, or its largest total in the five latest days with meals, whichever is more. That's today's roll, even for a past lunch.
- A delivery that's scheduled alone with `covers_through` is the sum of such lunches. How much rice was used changes neither those weights nor what a school is owed.
- The stock feeds the lunches that are counted as covered in full, and not one more. Turning that count into `last_covered_day` and `first_short_day` is only tested.

**Gaps**
- A gap is exactly what a school lacks for its lunches from today through its next delivery, or through three days from today if that's overdue. It's never more than those lunches weigh.
- A school with no next delivery has no gap, even if it has no rice.
- Every gram on the way counts against the gap. But if repaying it empties the next delivery, the gap then runs to the one after, and may grow.
- For a round's order, a school runs out at the first lunch from today that its stock and the rice on the way can't feed. That the round serves the schools in that order, from the nearest giver outward, is only tested.

**Proposals**
- Each is in whole kilograms, is for at least its round's `least_kg`, and goes to another school that's nearby and has a gap.
- All that a round offers a school is under its gap plus `least_kg`, and no more than its deliveries can repay.
- No trip is wasted: without any one of its proposals, a school would still have a gap. It's offered more than its gap, rounded up, only if one of them is for exactly `least_kg`.
- A round leaves a gap open only if the school can't repay another `least_kg`, or no nearby school can be asked for that much more. Each proposal to that school is then as large as it can be, to the kilogram.
- A proposal is on hold just when its giver can't spare all it has been asked for, or its receiver has no gap or can't repay all it has been offered.

**A new round**
- Unless a school declined that day, who is asked for how much doesn't depend on which proposals were open.
- A school that declined that day is asked, for each receiver, for no more than it had open to that receiver.
- An open proposal is kept if the round comes to the same giver, receiver and weight. Any duplicate and all others are withdrawn, and only what's missing is added.

**Runs**
- When a run's delivery is sized, its planned weight is the fewest whole sacks that make up what the school lacks.
- At that moment, the school's own rice, that delivery and those before it are enough for every planned lunch through `covers_through` and the reserve, after make-ups and debts. That counts on the earlier deliveries coming, even overdue ones. It's also a total, so the school may still need a transfer to reach the lorry.
- Sending a transfer doesn't change what a run would plan for either school. Correcting use or loss upward never lowers it.

**Transfers**
- No step changes the two schools' total rice, or the total that they're owed.
- The giver is owed exactly the weight that left its stock, once, and a transfer that has ended can't move again.
- A send that the receiver can repay leaves the two schools' deliveries with the same total. A recall may not, if the giver has been made whole already and has too little scheduled to repay it.

**Making up**
- All that a school gives is added to what's to be sent to it, by the delivery that it was counting on, and never again to a later one.
- A school that owes repays just that much, as far as its deliveries go.
- When a delivery comes with the weight that was to be sent, or an empty one is closed, no other changes.
- Whatever a delivery weighs, the school ends up with its planned weight in hand or owed. So if a lorry comes without the make-up, the giver is still owed it, and has to wait for another delivery.

The proofs take as given which days have lunch, and the distance between two schools. They're about calls that return, and not those that panic.

## What the database checks
At every commit, it checks that each school's stock, its rice in transit and what it's owed equal what its records add up to, losses included. It also checks that no stock is negative, that a transfer only moves forward, and that only a run's delivery is resized.

## What is only tested
The proofs can't see what a SQL statement does, and they don't cover most of the code between the rules and the database. So these are only tested:
- Each query finds the right rows, such as the last use, the days still to be fed, the five latest days with meals and the open proposals. The routes pass those to the rules, and save their answers.
- A send, a loss or a correction leaves the lunches and the schedule alone, and an entry of use saves the days that it skips.
- A round puts the right schools' ids on its proposals, and lists what's `unbridged`.
- A loading list is right, and a run's resize, move or cancel reaches the right deliveries.
- The right deliveries are closed as empty, and reopened when a mistake is undone. One that loses its last receipt follows its run.
- A delivery with several receipts counts only once, which the database also checks.
- Undoing a send or a receipt straight away leaves every school's next delivery, gap and spare rice as they were. Drawn histories are also played with and without their mistakes, and have to end the same.
- Closed days with 0 meals change no round or run, with up to five years of them for 2,000 schools.
- Each route lets in only the callers that it should, and each that writes refuses a parameter or a body that it doesn't take.
- A school's replies are the same whatever records other schools have, if it has no transfer with them. The exceptions are which transfers the district proposes, and their ids. This test lists its routes by hand, and doesn't compare timing.
- Races and retries do no harm, in chosen cases. A send is tried under every single fault that the simulator offers for it.

A plain model that shares no code with the rules is also compared with the server, after each of some thousands of actions. That covers the outlook, the review list, deliveries, runs and their loading lists, who is served first and by whom, which share is raised, and which proposals are on hold, kept or withdrawn. It follows a make-up through every three of eight events, such as a short, moved or canceled delivery, a receipt that's taken back and a recall. Each series of actions ends by checking that every giver was made whole once.
