judges hana bo      # The first is the head judge.
entrants Ada Ben
score hana Ada 8
score hana Ben 7
score bo Ada 9
score bo Ben 6
sign hana           # Each judge signs their own scores.
sign bo
sync                # The tablets swap what they hold.
certify hana final
show hana final
