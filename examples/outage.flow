# south goes down for good while it has records of batch 1.
worker north
worker south
worker west

operator read on north
operator backfill on north
operator score on south takes 4
operator archive on west
operator total on west

connect read to score
connect read to archive
connect score to total
connect backfill to total

batch 1 into read records 3
batch 2 into backfill at 10

down south from 8
