hana#1 sets hana's score for Ada to 9, having seen hana=0 bo=0 cy=0
hana#2 sets hana's score for Ben to 7, having seen hana=1 bo=0 cy=0
cy#1 sets cy's score for Cleo to 8, having seen hana=0 bo=0 cy=0
in sync at tick 10
bo#1 sets bo's score for Ada to 6, having seen hana=2 bo=0 cy=1
bo#2 sets bo's score for Ben to 9, having seen hana=2 bo=1 cy=1
hana#3 sets bo's score for Ada to 7, having seen hana=2 bo=0 cy=1
hana refuses to seal final: it lacks bo#1 to bo#2
in sync at tick 15
  cy is down
hana refuses to seal final: hana#3 depends on cy#1, outside the cut
hana seals final at hana=3 bo=2 cy=1
bo#3 sets bo's score for Ben to 10, having seen hana=3 bo=2 cy=1
cy restarts from 3 records
in sync at tick 25
final on cy, sealed at hana=3 bo=2 cy=1
  place  entrant  total  hana  bo  cy
      1  Ada         16     9  *7   -
      1  Ben         16     7   9   -
      3  Cleo         8     -   -   8
  * bo's score for Ada: 7 (hana#3) wins over 6 (bo#1)
standings on cy, not sealed, at hana=3 bo=3 cy=1
  place  entrant  total  hana  bo  cy
      1  Ben         17     7  10   -
      2  Ada         16     9  *7   -
      3  Cleo         8     -   -   8
  * bo's score for Ada: 7 (hana#3) wins over 6 (bo#1)
