# Notes

## Open questions for the owner
1. **Who bears rice that was used above the allowance?** Such use never lowers a portion or a delivery. But a school that runs short because of it borrows like any other, and pays that back from its next delivery, so it will run short again. The gap then shows again, at full portions, until the district schedules a top-up. The service doesn't add one by itself, since that would change the district's total.
2. **Should a delivery that weighs in short or over be evened out?** It is: the difference goes on the school's next delivery. So a giving school is made whole by rice that arrived, and not on paper. This trusts the cook's weight.
3. **How near is nearby?** 10 km in a straight line, unless the district asks for another distance. Roads and ferries aren't known.
4. **How many children should be planned for?** In each age group, the school's roll or its latest meal total, whichever is more. Absences never lower the plan.

## Rules that must always hold
1. A school is never asked to give rice that it needs before its own next delivery.
2. Transfers leave the district's total unchanged, to the gram.
3. A school that gives rice is made whole, and only once.
4. Use above the allowance is shown for review, and never cuts the children's planned portions.
5. A school's stock is what its records add up to, and is never below nothing.
6. Only a school's own cooks and teachers write its records, and no other school's people read them.
