# A figure for the last three batches. Batch 1 comes in late, and there's no batch 3.
worker north

running recent on north last 3

batch 1 into recent at 30 records 1
batch 2 into recent records 2
batch 4 into recent at 10 records 4
batch 5 into recent at 20 records 8
