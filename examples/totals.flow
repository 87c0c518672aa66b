# Each batch is counted by itself, and added to a total so far. Batch 2 comes in before batch 1.
worker north
worker south

operator read on north
total count on south
running sofar on south
operator publish on north

connect read to count
connect read to sofar
connect count to publish
connect sofar to publish

batch 1 into read at 10 records 2
batch 2 into read records 3
