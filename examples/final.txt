judges hana bo cy            # Each has a tablet. The first is the head judge.
entrants Ada Ben Cleo
network loss=30 repeat=20 delay=4

score hana Ada 9
score hana Ben 7
score cy Cleo 8
sync

split bo                     # bo's tablet loses contact.
score bo Ada 6
score bo Ben 9
score hana Ada 7 for bo      # hana enters that score too, from a paper slip.
seal hana final hana=3 bo=2 cy=1

join bo
crash cy
sync
seal hana final hana=3 bo=2  # This cut leaves out an edit that the others had seen.
seal hana final hana=3 bo=2 cy=1

score bo Ben 10              # This comes too late for the final.
restart cy
sync
show cy final
show cy
